// A call by RESET, in which a site takes back its answers to a day's catch-up.
import ./archive { database }
import ./catch_up
import ./interview { Call, is_final }
import ./protocol { Refusal }
import ./switchboard { Switchboard }

// Returns the call's last words.
pub fn serve(call: Call) -> Text {
  claim before catch_up.save_reset(day, name) { day == call.day and name == call.name }
  claim never uses Switchboard

  if not database.state().has_list(call.day) { return protocol.format_none(call.day) }
  if is_final(call.day) { return protocol.format_final(call.day) }

  outcome = catch_up.save_reset(call.day, call.name) catch e {
    Log.line("can't save a reset from {call.name} for {call.day}: {e}")
    fail Refusal.down
  }

  match outcome {
    :started_again | :nothing_to_take_back => protocol.format_reset(call.day)
    :already_final => protocol.format_final(call.day)
  }
}
