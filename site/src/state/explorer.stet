// What the visitor is doing with the ball. None of it changes the record.
import ../layout/layers { layers_of }
import ../layout/scene { Scene }
import ../rules/snowball { Snowball, everyone }
import ./record
import ./timeline

pub live ball = Snowball(record.invitations.people, [])
pub live branches = everyone(@ball.people.size).map(it => @ball.branch(it))
pub live packed = @ball.those(:packed, timeline.joined)

live layers = layers_of(@ball)

pub live scene = Scene {
  ball: @ball,
  branches: @branches,
  layers: @layers,
  stops: timeline.stops,
  joined: timeline.joined,
}
