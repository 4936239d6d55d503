import ../samples { Kind, show_of }

test "whoever acts is touching what they move" (seed: Int) {
  show = show_of(seed, each(Kind.all))
  for at, act in show.acts {
    frame = show.frame_at(at, act.lead)
    (who, side) = (act.play.actor, act.play.toward)
    elbow = arm_joints(show, frame, who, side)[1]
    hand = arm_joints(show, frame, who, side.opposite())[2]
    to_neighbor = (frame.x(1) - frame.x(0)) * F64(side.sign)
    match act.play.move {
      :roll | :heave => expect (frame.x(who) + hand.x - cloth.hem_x(frame, side)).abs() < 1.0
      :elbow => expect (elbow.x - to_neighbor).abs() < 50.0
      :cold_foot => expect (ankle(show, frame, who, side).x - to_neighbor).abs() < 50.0
      :huddle | :knee => {}
    }
  }
}
