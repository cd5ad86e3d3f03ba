// The settings that a start needs.
import server/scenarios
import ./scene { start_with, with_server }

with scenarios

test "a start needs a scheduler's token of 16 bytes, and then a time zone" {
  with_server(() => {
    (short, enough) = ("SCHEDULER_TOKEN={"x".repeat(15)}", "SCHEDULER_TOKEN={"x".repeat(16)}")
    expect start_with([], "copy").contains("SCHEDULER_TOKEN")
    expect start_with([short], "copy").contains("SCHEDULER_TOKEN")
    expect start_with([enough], "copy").contains("TIME_ZONE")
    expect start_with([enough, "TIME_ZONE=Mars/Base"], "copy").contains("TIME_ZONE")
    expect start_with([enough, "TIME_ZONE=UTC"], "copy") == "serving"
  })
}
