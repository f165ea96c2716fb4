// What a script means as its test wrote it, by its names. These are the terms of `script.load`'s
// claims.
import ./circle { Step }
import ./event { Condition, NamedCondition }
import ./schema
import ./script { Expectation, ExpectationSource, Source, Times }

// Whether the loaded condition is the one that the test means.
pub spec fn means(source: Source, written: NamedCondition, loaded: Condition) -> Bool {
  written.count == loaded.count and match (written.event, loaded.event) {
    (:called(name), :called(index))
      | (:replied(name), :replied(index))
      | (:canceled(name), :canceled(index))
      | (:disconnected(name), :disconnected(index)) =>
        0 <= index < source.expectations.size and source.expectations[index].name == name
    (:signal(name), :signal(index)) =>
      0 <= index < source.signals.size and source.signals[index] == name
    else => false
  }
}

// None of the written conditions is lost, and none is added.
pub spec fn has_same_conditions(
  source: Source,
  written: [NamedCondition],
  loaded: [Condition],
) -> Bool {
  (every named in written {
    any condition in loaded { means(source, named, condition) }
  })
    and every condition in loaded {
      any named in written { means(source, named, condition) }
    }
}

pub spec fn is_loaded_from(
  loaded: Expectation,
  written: ExpectationSource,
  source: Source,
) -> Bool {
  loaded.name == written.name
    and loaded.method == written.method
    and identical(loaded.reply, written.reply)
    and has_same_conditions(source, written.hold_until, loaded.hold_until)
    and has_same_conditions(source, written.after, loaded.after)
    and loaded.times == (written.times else Times { min: 1, max: 1 })
    and loaded.is_counted == (written.times is not none)
    and if written.args is some(args) {
      identical(loaded.args, args)
    } else {
      loaded.args is :object(members) and members.names.is_empty()
    }
}

// Whether all is well with the script, unless it has a circle.
pub spec fn is_well_formed(source: Source) -> Bool {
  event.are_distinct(source.expectations.map(each => each.name))
    and event.are_distinct(source.signals)
    and every written in source.expectations { is_sound(written, source) }
}

pub spec fn is_sound(written: ExpectationSource, source: Source) -> Bool {
  is_well_typed(written, source)
    and has_sound_times(written)
    and can_be_released(written, source)
    and can_all_be_met(written.after, source)
}

spec fn has_sound_times(written: ExpectationSource) -> Bool {
  times = written.times else return true
  0 <= times.min <= 100_000
    and if times.max is some(most) { times.min <= most and 1 <= most <= 100_000 }
}

pub spec fn is_well_typed(written: ExpectationSource, source: Source) -> Bool {
  method = source.methods.get(written.method) else return false
  (if written.args is some(args) { schema.has_fields(args, method.params, :pattern) })
    and if written.reply is :result(value) { schema.has_type(value, method.result, :value) }
}

pub spec fn can_be_released(written: ExpectationSource, source: Source) -> Bool {
  (written.reply is not :no_reply or written.hold_until.is_empty())
    and can_all_be_met(written.hold_until, source)
}

pub spec fn can_all_be_met(conditions: [NamedCondition], source: Source) -> Bool {
  every condition in conditions { can_be_met(condition, source) }
}

pub spec fn can_be_met(condition: NamedCondition, source: Source) -> Bool {
  1 <= condition.count <= 100_000 and match condition.event {
    :called(name) | :canceled(name) | :disconnected(name) => any other in source.expectations {
      other.name == name and can_take(other, condition.count)
    }
    :replied(name) => any other in source.expectations {
      other.name == name and other.reply is not :no_reply and can_take(other, condition.count)
    }
    :signal(name) => source.signals.has(name) and condition.count == 1
  }
}

spec fn can_take(written: ExpectationSource, calls: Int) -> Bool {
  times = written.times else return calls <= 1
  times.max is not some(most) or calls <= most
}

// Each of these steps waits for the next, and the last for the first.
pub spec fn is_written_circle(source: Source, circle: [Step]) -> Bool {
  circle.size > 0
    and (every step in circle { 0 <= step.index() < source.expectations.size })
    and (every at in 1..circle.size { is_written_wait(source, circle[at - 1], circle[at]) })
    and is_written_wait(source, circle[circle.size - 1], circle[0])
}

// A call waits for its `after`, and a reply for its call and its `hold_until`.
pub spec fn is_written_wait(source: Source, step: Step, other: Step) -> Bool {
  match step {
    :call(index) => needs_step(source, source.expectations[index].after, other)
    :reply(index) =>
      other == :call(index) or needs_step(source, source.expectations[index].hold_until, other)
  }
}

// A cancel or a disconnect waits for its call.
pub spec fn needs_step(source: Source, conditions: [NamedCondition], step: Step) -> Bool {
  any condition in conditions {
    match (condition.event, step) {
      (:called(name) | :canceled(name) | :disconnected(name), :call(index))
        | (:replied(name), :reply(index)) => source.expectations[index].name == name
      else => false
    }
  }
}
