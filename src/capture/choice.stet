// Picks a channel from those that a header names, in the same memory however many there are.

const max_listed = 32

// `Id` is how the rest of the capture refers to a channel.
pub type Choice<Id> {
  // This is none if --channel was left out, and then any channel will do.
  pub readonly wanted: List<u8>?,
  picked: Id? = none,
  has_several: Bool = false,
  listed: List<Text> = [],
  unlisted: Size = 0,
}

// The header has no channels, or --channel picks none of them, or several.
pub data NoChoice { has_several: Bool, listed: List<Text>, unlisted: Size }

pub fn Choice.new<Id>(take wanted: List<u8>?) -> Choice<Id> { Choice { wanted } }

// A channel answers to each of its names, with or without the prefix, and is listed by the first.
pub fn Choice.offer<Id: Equal>(edit self, take id: Id, prefix: [u8], names: [[u8]]) {
  if @listed.size < max_listed {
    @listed.push(concat([prefix, names[0]]).utf8_lossy())
  } else {
    @unlisted += 1
  }

  if not is_wanted(@wanted, prefix, names) { return }
  if @picked is some(other) and other != id { @has_several = true } else { @picked = id }
}

fn is_wanted(wanted: List<u8>?, prefix: [u8], names: [[u8]]) -> Bool {
  name = wanted else return true
  names.has(name) or (name.strip_prefix(prefix) is some(rest) and names.has(rest))
}

pub fn Choice.id<Id: Copy>(self) -> Id {
  if @picked is some(id) and not @has_several { return id }
  fail NoChoice { has_several: @has_several, listed: @listed, unlisted: @unlisted }
}

pub fn NoChoice.message(self) -> Text {
  if @listed.is_empty() { return "the capture has no channels" }
  problem = if @has_several { "--channel has to pick just one" } else { "there's no such channel" }
  names = @listed.map(name => "\"{name}\"").join(", ")
  more = if @unlisted > 0 { " and {@unlisted} more" } else { "" }
  "{problem}. The channels are {names}{more}"
}
