import ../rules/choirs { founder, singer }
import ./layers { layers_of }

fn drawn(lifted: [Size]) -> List<(Size, Size, Kind)> {
  ball = Snowball([founder(1), singer(2, [0, 3]), singer(3, [0]), singer(4, [1, 2])], lifted)
  threads_of(ball, layers_of(ball)).map(it => (it.inviter, it.invited, it.kind))
}

expect drawn([]) == [(0, 1, :route), (3, 1, :late), (0, 2, :route), (1, 3, :route), (2, 3, :spare)]
expect drawn([1]) == [(0, 2, :route), (2, 3, :route)]
