// Describes a plan to the user.
import printf
import ./notation { Array }
import ./plans { Plan }

pub fn describe(array: Array, plan: Plan) -> Text {
  var text = "Array: {array.shape_text(array.shape)}, {size_text(plan.array_bytes)}\n"
  if plan.passes[0].source.files is :series(split, _) {
    text.add(
      "Input: {split.file_count().with_noun("file")}, split along {array.names[split.axis]}\n"
    )
  }

  for done, pass in plan.passes {
    block = array.shape_text(pass.longest_block(plan.room))
    requests = plan.requests(pass)
    text.add("Pass {done + 1} of {plan.passes.size}, in blocks of {block}\n")
    text.add("  reads {file_name(plan, done)} as {array.layout_text(pass.source.given)}")
    text.add(", in about {requests_text(plan, requests.reads)}\n")
    text.add("  writes {file_name(plan, done + 1)} as {array.layout_text(pass.to)}")
    text.add(", in about {requests_text(plan, requests.writes)}\n")
  }

  text.add("Memory: {size_text(plan.memory_bytes())}\n")
  text.add("Temporary space: {size_text(plan.temporary_bytes())}\n")
  text.add("To read: {size_text(plan.bytes_each_way())}\n")
  text.add("To write: {size_text(plan.bytes_each_way())}\n")
  text
}

fn file_name(plan: Plan, passes_done: Size) -> Str {
  match plan.place_after(passes_done) {
    :input => "the input"
    :temporary => "the temporary file"
    :output => if passes_done == plan.passes.size { "the output" } else { "the unfinished output" }
  }
}

fn requests_text(plan: Plan, count: Size) -> Text {
  size = printf.format_size(plan.array_bytes / count, :binary)
  "{count.with_commas()} {if count == 1 { "request" } else { "requests" }} of {size}"
}

// The exact number, and a rounded one if that's easier to read.
pub fn size_text(bytes: Int) -> Text {
  exact = "{bytes.with_commas()} {if bytes == 1 { "byte" } else { "bytes" }}"
  if bytes < 1024 { exact } else { "{exact} ({printf.format_size(bytes, :binary)})" }
}
