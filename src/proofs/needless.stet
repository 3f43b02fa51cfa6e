part of needless

// The two scores tell just what `could_stay` asks of the two layouts.
proof fn scores_tell_who_could_stay(
  floor: Floor,
  limits: Limits,
  layout: [Size],
  a: Size,
  b: Size,
  moving: Score,
  staying: Score,
) {
  spec office = floor.office
  spec after = undone(office, undone(office, layout, a), b)

  require office.seats_every_team(layout),
    has_moved(office, layout, a),
    has_moved(office, layout, b)
  require floor.is_score_of(layout, moving), floor.is_score_of(after, staying)

  claim should_stay(moving, staying, limits) == could_stay(floor, limits, layout, a, b)
  claim if could_stay(floor, limits, layout, a, b) { is_trimmed_from(floor, limits, after, layout) }

  plan.score_tells_what_is_allowed(floor, layout, moving, limits.max_moved)
  plan.score_tells_what_is_allowed(floor, after, staying, limits.max_moved)
  tally.moved_after_move(office, layout, a, office.teams[a].today, layout.size)
  tally.moved_after_move(office, undone(office, layout, a), b, office.teams[b].today, layout.size)
}
