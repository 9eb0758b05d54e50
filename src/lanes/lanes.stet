// Each method plays the script in a lane of its own.
import ../frame { Frame }
import ../methods { Method }
import ../script { Action }
import ./counting_lane { CountingLane }
import ./tracing_lane { TracingLane }

pub type Lanes { counting: CountingLane, marking: TracingLane, copying: TracingLane }

pub fn Lanes.new(size: Size) -> Lanes {
  Lanes {
    counting: CountingLane(size),
    marking: TracingLane(:marking, size),
    copying: TracingLane(:copying, size),
  }
}

pub fn Lanes.opening(self, method: Method) -> Frame {
  match method {
    :counting => @counting.opening()
    :marking => @marking.opening()
    :copying => @copying.opening()
  }
}

// `reachable` has the names that the program can reach once the action is done. The method
// mustn't have stopped.
pub fn Lanes.play(
  edit self,
  method: Method,
  action: Action,
  line_number: Int,
  reachable: Set<Text>,
) -> List<Frame> {
  match method {
    :counting => @counting.play(action, line_number, reachable)
    :marking => @marking.play(action, line_number, reachable)
    :copying => @copying.play(action, line_number, reachable)
  }
}
