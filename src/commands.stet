// Reads what a player types.
import ./grid { Line, Side, Spot, Square }
import ./help { Topic }
import ./routes { Step }
import ./sheet { Sheet, Way }
import ./streets { Address }

pub const max_name_size = 16

// A square with no side is on the courier's own.
pub type Target = destination | address(Address) | square(Square, Side?)

// A fold closes over the caller's head, unless it's away from them.
pub data Fold { line: Line, is_away: Bool }

// For a courier who faces the table, a fold over their head goes under the sheet.
pub fn Fold.way_for(self, paper: Sheet, spot: Spot) -> Way {
  if paper.faces_up(spot) == @is_away { :under } else { :over }
}

// Only a game command is played on the town. The rest are the lobby's to deal with.
pub type Command =
  | game(GameCommand)
  | plan(Target)
  | say(Text)  // This is the rest of the line, as it was typed.
  | quit

pub type GameCommand =
  | step(Step)
  | go(Target)
  | stop
  | fold(Fold)
  | preview(Fold?)  // With none, it shows the fold that has been called.
  | unfold
  | pass
  | jobs
  | pick_up(number: Int?)
  | put_down
  | look
  | stack
  | sheet
  | who
  | help(Topic)

// Other players see a name, so it mustn't be able to pass for a message or steer a terminal.
pub fn parse_name(line: [u8]) -> Text? {
  name = (try line.trim().utf8()).lower_ascii()
  is_plain = name.bytes.all(byte => byte is 'a'..='z' | '0'..='9')
  if is_plain and 1 <= name.size <= max_name_size { name } else { none }
}

pub fn parse(line: [u8]) -> Command? {
  typed = try line.utf8()
  text = typed.lower_ascii()
  words = text.words().list()
  match words {
    ["plan", ..] => :plan(try parse_target(words[1..]))
    ["say", ..] => :say(typed.trim_start()["say".size..])
    ["quit"] => :quit
    else => :game(try parse_game_command(words))
  }
}

fn parse_game_command(words: [Str]) -> GameCommand? {
  match words {
    ["n" | "north"] => :step(:north)
    ["e" | "east"] => :step(:east)
    ["s" | "south"] => :step(:south)
    ["w" | "west"] => :step(:west)
    ["x" | "cross"] => :step(:cross)
    ["go", ..] => :go(try parse_target(words[1..]))
    ["stop"] => :stop
    ["fold", ..] => :fold(try parse_fold(words[1..]))
    ["try"] => :preview(none)
    ["try", ..] => :preview(try parse_fold(words[1..]))
    ["unfold"] => :unfold
    ["pass"] => :pass
    ["jobs"] => :jobs
    ["take"] => :pick_up(none)
    ["take", number] => :pick_up(try number.parse_digits(10))
    ["drop"] => :put_down
    ["l" | "look" | "layer"] => :look
    ["stack"] => :stack
    ["sheet" | "map"] => :sheet
    ["who"] => :who
    ["help" | "?"] => :help(:commands)
    ["help", topic] => :help(try Topic.from_name(topic))
    else => none
  }
}

fn parse_fold(words: [Str]) -> Fold? {
  match words {
    [line] => Fold { line: try grid.parse_line(line), is_away: false }
    [line, "away"] => Fold { line: try grid.parse_line(line), is_away: true }
    else => none
  }
}

fn parse_target(words: [Str]) -> Target? {
  match words {
    [] => :destination
    [place] => parse_place(place)
    [square, side] => :square(try grid.parse_square(square), try Side.from_name(side))
    else => none
  }
}

// An address can be shortened, even to the initial that's on the map.
fn parse_place(word: Str) -> Target? {
  if grid.parse_square(word) is some(square) { return :square(square, none) }
  :address(try Address.all.first_where(address => address.name.starts_with(word)))
}

expect parse_name(" Ann2 ") == "ann2"
expect parse_name(each("", "ann lee", "ann:", "\x1b[2J", "seventeenletterss")) is none
expect parse(" WHO ") == :game(:who)
expect parse(each("n", "north")) == :game(:step(:north))
expect parse(each("e", "east")) == :game(:step(:east))
expect parse(each("s", "south")) == :game(:step(:south))
expect parse(each("w", "west")) == :game(:step(:west))
expect parse(each("x", "cross")) == :game(:step(:cross))
expect parse(each("go mill", "go M")) == :game(:go(:address(:mill)))
expect parse("go m1") == :game(:go(:square(Square { column: 12, row: 0 }, none)))
expect parse("go m1 back") == :game(:go(:square(Square { column: 12, row: 0 }, :back)))
expect parse("plan") == :plan(:destination)
expect parse("plan m1 back") == :plan(:square(Square { column: 12, row: 0 }, :back))
expect parse(each("plan moon", "plan mill back", "plan m1 back now")) is none
expect parse("fold 4 away") == :game(:fold(Fold { line: :after_row(3), is_away: true }))
expect parse("take 7") == :game(:pick_up(7))
expect parse(" SAY  Fold H ") == :say("  Fold H ")
expect parse(each("sayhello", "say:hello", "hello say")) is none
expect parse(each("take it", "take 99999999999999999999")) is none
expect parse(each("fold", "fold z", "fold d e")) is none
expect parse(each("", "who else", "dance", "go moon", "go m1 up", "go mill back")) is none

test "no line makes the parser panic" (line: List<u8>) { _ = parse(line) }
