// A figure that changes over the years.
import ./calendar { Day }

// The figure is `value` from `day` until it's next changed.
pub data Step<T> { day: Day, value: T }

pub type Timeline<T> { pub readonly initial: T, pub readonly steps: List<Step<T>> }
  claim every later in 0..@steps.size {
    every earlier in 0..later { @steps[earlier].day <= @steps[later].day }
  }

// The steps may be in any order.
pub fn Timeline.new<T: Copy + Equal>(initial: T, steps: [Step<T>]) -> Timeline<T> {
  claim result.initial == initial
  claim (every step in steps { result.steps.has(step) })
    and (every step in result.steps { steps.has(step) })

  Timeline { initial, steps: steps.sorted_by(step => step.day) }
}

pub fn Timeline.on<T: Copy + Equal>(self, day: Day) -> T {
  claim if every step in @steps { step.day > day } {
    result == @initial
  } else {
    any latest in @steps {
      latest.day <= day
        and result == latest.value
        and every step in @steps { step.day <= latest.day or step.day > day }
    }
  }

  count = @steps.partition_point(step => step.day <= day)
  if count == 0 { @initial } else { @steps[count - 1].value }
}
