// One field, from the day that it's added. It stays in the ledger after it's retired.

import ./history { History }
import ./origin { Addition, Origin }

// `published_in` names the first release that the field was in.
pub data Field { number: Int, origin: Origin, history: History, published_in: Text? = none }

pub Field is Shown {
  fn text(self) -> Text {
    status = if @published_in is some(release) { "published in {release}" } else { "unpublished" }
    "{@name()} = {@number} ({@type_name()}, {status}): {@history}"
  }
}

// The current name, or the last one if the field is retired.
pub fn Field.name(self) -> Str { @history.name() }

pub fn Field.type_name(self) -> Str { @origin.type_name }

pub fn Field.is_live(self) -> Bool { @history.is_live() }

pub fn Field.is_live_as(self, name: Str) -> Bool { @is_live() and @name() == name }

pub fn Field.is_published(self) -> Bool { @published_in is not none }

// It's live under a name that `holder` has had, and that one is published.
internal spec fn Field.has_name_of(self, holder: Field) -> Bool {
  @is_live() and holder.is_published() and holder.history.has_had(@name())
}

// It has had the name in each of its additions, which is how a new field's is kept apart from them.
internal spec fn Field.knows_its_additions(self) -> Bool {
  every addition: Addition {
    if @origin.has(addition) { @history.has_had(addition.source.name) }
  }
}

// This field has the type and the additions that `before` had, and is published if that was.
internal spec fn Field.continues(self, before: Field) -> Bool {
  @origin.includes(before.origin) and (before.published_in is none or @published_in is not none)
}

// It has just the origin that `before` had, all of its events, and the same first release.
internal spec fn Field.extends(self, before: Field) -> Bool {
  @origin == before.origin
    and @history.remembers(before.history)
    and (before.published_in is none or @published_in == before.published_in)
}

// This is `before` in all but its number.
internal spec fn Field.is_like(self, before: Field) -> Bool {
  @origin == before.origin and @history == before.history and @published_in == before.published_in
}

// This is `before`, except that if it was live and unpublished, `release` has published it.
internal spec fn Field.is_release_of(self, before: Field, release: Str) -> Bool {
  @number == before.number
    and @origin == before.origin
    and @history == before.history
    and if before.is_live() and before.published_in is none {
      @published_in == release
    } else {
      @published_in == before.published_in
    }
}
