// What a customer did with their objects.
import json { Json }
import ./lifecycle { Rule }
import ./prices { Count, Positive }

pub data History {
  objects: List<Object>,
  lifecycle: List<Rule> = [],
  billing_day: Int = 1,  // The day of the month on which a bill starts. `Bill.new` checks it.
}

pub data Object {
  key: Text,
  keeps_versions: Bool = false,  // Whether an overwrite or a plain delete leaves an old version.
  events: List<Event>,           // From the object's first upload, oldest first.
}

pub type Event = put(Put) | move(Move) | read(Read) | delete(Delete)

// An object's versions are numbered from 1, in the order of its puts. An event that gives no number
// is about the current version.
pub type VersionNumber = Positive

pub data Put { at: Moment, bytes: Count, class: Text }
pub data Move { at: Moment, class: Text, version: VersionNumber? = none }
pub data Delete { at: Moment, version: VersionNumber? = none }

pub data Read {
  at: Moment,
  version: VersionNumber? = none,
  bytes: Count? = none,  // The size of each read, if it's less than the whole version.
  count: Positive = 1,
  internal: Bool = false,  // The data stays in the provider's network, so it isn't transfer.
}

pub Event is Json { tag = :member("op") }
pub History is Json

// Unknown fields are refused, since a misspelled one would change the bill without a word.
pub fn History.from_json(source: [u8]) -> History fails json.Error {
  json.decode_strict<History>(source)
}

pub fn Event.at(self) -> Moment {
  // The claims call this too, so a slip here would be in both.
  claim match self {
    :put(put) => result == put.at
    :move(move) => result == move.at
    :read(read) => result == read.at
    :delete(delete) => result == delete.at
  }

  match self {
    :put(put) => put.at
    :move(move) => move.at
    :read(read) => read.at
    :delete(delete) => delete.at
  }
}

internal fn Event.version(self) -> VersionNumber? {
  match self {
    :put(_) => none
    :move(move) => move.version
    :read(read) => read.version
    :delete(delete) => delete.version
  }
}

// An object that was listed twice would be billed twice.
pub data RepeatedKey { key: Text }

pub RepeatedKey is Shown {
  fn text(self) -> Text { "object \"{@key}\" is listed twice" }
}

internal fn History.check_keys(self) {
  claim succeeds == @has_distinct_keys()

  var seen = Set<Text>()
  for done, object in @objects {
    invariant every key in seen {
      any i in 0..done { @objects[i].key == key }
    }

    if seen.has(object.key) { fail RepeatedKey { key: object.key } }
    seen.add(object.key)
  }
}

pub spec fn History.has_distinct_keys(self) -> Bool {
  every i, object in @objects {
    every before in @objects[..i] { before.key != object.key }
  }
}
