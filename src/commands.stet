// Reads what a player types.

pub const max_name_size = 16

pub type Command = who | quit

// Other players see a name, so it mustn't be able to pass for a message or steer a terminal.
pub fn parse_name(line: [u8]) -> Text? {
  name = (try line.trim().utf8()).lower_ascii()
  is_plain = name.bytes.all(byte => byte is 'a'..='z' | '0'..='9')
  if is_plain and 1 <= name.size <= max_name_size { name } else { none }
}

pub fn parse(line: [u8]) -> Command? {
  text = (try line.utf8()).lower_ascii()
  match text.words().list() {
    ["who"] => :who
    ["quit"] => :quit
    else => none
  }
}

expect parse_name(" Ann2 ") == "ann2"
expect parse_name(each("", "ann lee", "ann:", "\x1b[2J", "seventeenletterss")) is none
expect parse(" WHO ") == :who
expect parse(each("", "who else", "dance")) is none
