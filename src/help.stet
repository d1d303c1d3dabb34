// What a newcomer needs to know.

pub const introduction = "Carry parcels between addresses, and fold the town to shorten the way.\n"
  + "To begin, type take, and then plan to find your way. Type help for all the commands."

pub type Topic = commands | folds | plans | turns | sides | talk

pub fn page(topic: Topic) -> Str {
  match topic {
    :commands => """
      look         your own layer, and what lies against it
      stack        the layers above and beneath you
      sheet        both sides of the paper, laid out flat
      n e s w      walk a square, which takes a second
      cross        step onto the street that touches yours
      go [PLACE]   head for your parcel's address, or as in: go mill, go C3, go C3 back
      plan [PLACE] find the folds that get you there soonest, for any place that go takes
      stop         stand still
      jobs         the parcels that are waiting
      take [N]     pick up a parcel, which is delivered when you reach its door
      drop         put your parcel down
      fold LINE    call a fold, as in: fold H, fold 5, fold H away
      try [LINE]   see what that fold, or the one that has been called, would do
      unfold       open the last crease early, unless it's someone else's turn
      pass         give up your turn to fold, or your place in the queue
      say TEXT     tell everyone in town, as in: say Mind if I bury the inn?
      who          everyone in town, and their coins
      quit         leave town
      There's more in help folds, help plans, help turns, help sides and help talk.
      """
    :folds => """
      Fold H folds the sheet between columns H and I, and fold 5 between rows 5
      and 6. It closes over your head, so that your side meets itself. Fold H away
      bends it behind your back instead. Either way, it lands after five seconds.
      Where two streets then lie face to face, the map shows + and you can cross.
      A door with roofs or water against it is buried, and takes no parcels.
      Try H looks past a fold that's waiting, and any crease that must open first.
      Squares keep their names and north stays north, however the paper lies.
      A crease opens after 90 seconds, or sooner if it's folded through others.
      """
    :plans => """
      Plan finds the fastest way to your parcel's address, and plan mill or plan C3
      to another place. It changes nothing, needs no turn, and only you see it.
      Stand still, make its first move at once, and make each of the others as soon
      as the sheet has moved. For wait, type nothing until the waiting fold lands or
      a crease opens. For go, name the same place that you gave to plan.
      A plan leaves no time to spare, so ask again if a move is refused or comes
      too late. If it has a fold or an unfold and others are waiting to fold, ask
      again in your turn. Even then, they may fold before you finish.
      If its folds would bury where another courier is bound, you're also shown the
      kindest way, which is the fastest that doesn't.
      """
    :turns => """
      With nobody in the queue, anyone can fold at once. If your fold is refused
      because another is waiting, the last crease is about to open, or it's someone
      else's turn, you join the queue. When you're first and a fold can be called,
      you're told, and have 10 seconds to call one along any line. After that, or
      once you've called it, you're out of the queue. If the last crease gets too
      near opening in your turn, you stay first, and get a fresh 10 seconds later.
      During a turn, only its player can unfold, and anyone else's unfold joins the
      queue as a fold would. When it's nobody's turn, anyone can unfold.
      Type pass to give up your place or your turn. Try and plan need no turn.
      """
    :sides => """
      No street leads round the paper's edge, and one fold only brings a side
      against itself. To reach the other side, fold the sheet like a letter, so that
      one flap lands on the outside of the other. For example, stand anywhere from
      column E to K of the flat sheet, and type fold D. When that has landed, type
      fold K. After that one lands, go will find a way through.
      Or type plan, which finds the fastest pair of folds from where you stand.
      """
    :talk => """
      Say tells everyone in town. A long remark is broken into lines of up to 80
      columns, each with your name, and it's heard whole or not at all.
      You can say 10 lines at once and then one a second, and the whole town 40 and
      then two a second. The last 10 of those are kept for players who have been
      quiet for ten seconds.
      From a five-second warning until the sheet moves, at most 12 lines of remarks,
      arrivals and departures go out in all, so that the warning stays in view.
      Any line that you type can have 256 bytes, and letters outside ASCII take two
      to four each. A longer line is ignored, and one over 4,096 disconnects you.
      """
  }
}
