// What a method shows when it has no free run for a new object.
import ../frame { Frame }
import ../memory { ObjectSize }

// `at_rest` has the method's memory as it stops.
pub fn out_of_memory(take at_rest: Frame, name: Str, size: ObjectSize, line_number: Int) -> Frame {
  at_rest.caption = "Out of memory! {blame(at_rest, name, size)}"
  at_rest.stopped_at = line_number
  at_rest
}

fn blame(shown: Frame, name: Str, size: ObjectSize) -> Text {
  free = shown.usage().free
  if free >= size {
    figures = "{size} slots needed, {free} free, longest free run {shown.longest_free_run()}"
    return "Fragmentation has left no room for {name}: {figures}. This method stops here."
  }

  lack = if size == 1 { "no slot for {name}" } else { "no room for the {size} slots of {name}" }
  "Garbage has left {lack}, so this run stops here."
}
