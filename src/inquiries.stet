// Puts together the question that a player's `plan` asks of the town as it is.
import ./commands { Target }
import ./couriers
import ./outlook { Outlook }
import ./plans { Errand, Question }
import ./play
import ./streets
import ./town { Town }
import ./words

// What comes of asking for a plan: all that its search depends on, or the words of a refusal.
pub type Inquiry = question(Question) | refused(Text)

pub fn inquire(game: Town, name: Str, target: Target, now: MonotonicTime) -> Inquiry {
  proved require game.folds.is_up_to_date(now)

  question = question_for(game, name, target, now) catch refusal {
    return :refused(words.game_refusal(() => fail refusal))
  }

  :question(question)
}

// It's refused as `go` is, except at the player's own destination, which must be buried if they're
// standing there with its parcel.
fn question_for(game: Town, name: Str, target: Target, now: MonotonicTime) -> Question {
  (from, to) = (game.spot_of(name), play.spot_for(game, name, target))
  destination = game.parcel_of(name)?.to
  delivers_to = if destination?.door() == to { destination } else { none }
  if not streets.is_street(to) { fail couriers.Refusal.not_a_street }
  if from == to and delivers_to is none { fail couriers.Refusal.already_there }

  var wanted = List<streets.Address>()
  for _, parcel in game.mail.parcels {
    if parcel.whereabouts is :carried(carrier) and carrier != name { wanted.push_unique(parcel.to) }
  }

  start = Outlook { folds: game.folds, time: now }
  Question { start, errand: Errand { from, to, delivers_to }, wanted }
}
