// A program that uses the package. It follows one record through three versions and two merges.
import fieldledger { FieldSpec, Ledger, Numbering, RecordSpec, Rename }

fn user(names: [Str]) -> RecordSpec {
  RecordSpec { name: "User", fields: names.map(name => FieldSpec { name, type_name: "string" }) }
}

fn main() {
  var ledger = Ledger.new(Numbering.protobuf())
  ledger.apply("v1", [user(["id", "email", "fax"])])
  ledger.publish("1.0")

  Console.print("Version 2 renames email and drops fax:")
  second = RecordSpec { ..user(["id", "mail"]), renames: [Rename { from: "email", to: "mail" }] }
  for change in ledger.apply("v2", [second]) { Console.print("{change}") }

  // Version 2 has no number 3, so comparing the two versions wouldn't catch this.
  Console.print("\nVersion 3 asks for the number that fax had:")
  var third = user(["id", "mail"])
  third.fields.push(FieldSpec { name: "age", type_name: "int32", number: 3 })
  _ = ledger.apply("v3", [third]) catch refused { Console.print("{refused}") }

  // Each branch starts from the saved text, as it would from a file in its checkout.
  text = ledger.to_json()
  var trunk = Ledger.from_json(text), feature = Ledger.from_json(text)
  trunk.apply("add-phone", [user(["id", "mail", "phone"])])
  trunk.publish("2.0")
  feature.apply("add-avatar", [user(["id", "mail", "avatar"])])

  Console.print("\nA branch is merged before its field is published:")
  var merged = copy trunk
  for renumbering in merged.merge(feature) { Console.print("{renumbering}") }

  Console.print("\nIf it had been published first:")
  feature.publish("2.0-beta")
  _ = trunk.merge(feature) catch failure { Console.print("{failure}") }
}
