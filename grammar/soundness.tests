import ./lookahead { guides_for }
import ./notation

type Damage =
  | too_short
  | too_long
  | wrong_shortest
  | lost_prediction
  | false_prediction
  | lost_follower
  | false_follower
  | falsely_empty
  | wrong_size
  | lost_growth
  | lost_inner_growth
  | over_the_limit
  | lost_guide
  | lost_kind
  | unknown_shortest
  | unknown_prediction

test "the check passes real guides, and catches each kind of mistake" {
  grammar = notation.read("s = t b | c c  t = a | ()", [("a", "a"), ("b", "b"), ("c", "c")]).bnf
  var guides = guides_for(grammar, 100)
  expect check_guides(grammar, guides, 100)

  match each(Damage.all) {
    :too_short => guides[0].length = 0
    :too_long => guides[0] = Guide { ..guides[0], length: 2, shortest: 1 }
    :wrong_shortest => guides[0].shortest = 1
    :lost_prediction => guides[0].predicted[1] = none
    :false_prediction => guides[1].predicted[2] = 0
    :lost_follower => guides[1].followers[1] = false
    :false_follower => guides[1].followers[0] = true
    :falsely_empty => guides[1].is_always_empty = true
    :wrong_size => guides[0].size += each(-1, 1)
    :lost_growth => guides[1].growth = 0
    :lost_inner_growth => guides[0].growth = 0
    :over_the_limit => guides[0].growth = 100
    :lost_guide => guides.truncate(1)
    :lost_kind => guides[1].followers.truncate(2)
    :unknown_shortest => guides[0].shortest = 2
    :unknown_prediction => guides[1].predicted[2] = 2
  }

  expect not check_guides(grammar, guides, 100)
}
