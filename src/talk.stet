// Handles one connection: it checks who is calling, and carries out their request.
import cores
import net
import time { Date }
import server/auth_throttle
import server/config { Tokens }
import server/listener { Connection }
import server/saved_state
import ./archive { database }
import ./catch_up
import ./catch_up_call
import ./closing { close_after }
import ./interview { Call }
import ./plan { Plan }
import ./protocol { Refusal, max_line_size }
import ./ranking { ListSize }
import ./reset_call
import ./site_call
import ./span { Span, add_up_days, memory_needed }
import ./switchboard { Switchboard }

pub const options: listener.Options = listener.Options {
  files_per_connection: 0,
  memory_per_connection: 64 << 10,
  shutdown_timeout: 4s,
}

pub data Access { sites: Tokens, readers: Tokens }

pub fn handle_connection(edit connection: Connection, access: Access, plan: Plan) {
  serve_request(edit connection, access, plan) catch Refusal(refusal) {
    connection.send(protocol.format_refusal(refusal))
  }
}

fn serve_request(edit connection: Connection, access: Access, plan: Plan) {
  // A caller only reports as the site whose token it gave.
  claim before site_call.serve(_, call) {
    any sign_in(_, _, tokens) returned name {
      name == call.name and identical(tokens, access.sites)
    }
  }

  claim before catch_up_call.serve(_, call, _) {
    any sign_in(_, _, tokens) returned name {
      name == call.name and identical(tokens, access.sites)
    }
  }

  claim before reset_call.serve(call) {
    any sign_in(_, _, tokens) returned name {
      name == call.name and identical(tokens, access.sites)
    }
  }

  // Only a reader's token gets a list, or a day's progress.
  claim before look_up_progress(_, _) {
    any sign_in(_, _, tokens) returned _ { identical(tokens, access.readers) }
  }

  claim before look_up(_) {
    any sign_in(_, _, tokens) returned _ { identical(tokens, access.readers) }
  }

  claim before look_up_span(_, _) {
    any sign_in(_, _, tokens) returned _ { identical(tokens, access.readers) }
  }

  connection.mark_idle()
  request = protocol.parse_request(connection.read_line(max_line_size)) else fail Refusal.syntax
  match request {
    :site(token, day) => {
      name = sign_in(connection, token, access.sites)
      close_after(
        edit connection,
        name,
        (edit line) => site_call.serve(edit line, call_about(name, day)),
      )
    }
    :owed(token) => {
      name = sign_in(connection, token, access.sites)
      close_after(
        edit connection,
        name,
        _ => protocol.format_owed(catch_up.days_owed(database.state(), plan, name)),
      )
    }
    :catch_up(token, day) => {
      name = sign_in(connection, token, access.sites)
      close_after(
        edit connection,
        name,
        (edit line) => catch_up_call.serve(edit line, call_about(name, day), plan),
      )
    }
    :reset(token, day) => {
      name = sign_in(connection, token, access.sites)
      close_after(edit connection, name, _ => reset_call.serve(call_about(name, day)))
    }
    :top(token, day) => {
      _ = sign_in(connection, token, access.readers)
      connection.send(look_up(day else yesterday()))
    }
    :top_span(token, span, size) => {
      _ = sign_in(connection, token, access.readers)
      connection.reserve_memory(memory_needed(database.state(), span))
      connection.send(look_up_span(span, size))
    }
    :progress(token, day) => {
      _ = sign_in(connection, token, access.readers)
      connection.send(look_up_progress(plan, day else yesterday()))
    }
  }
}

// Returns the name of the token's owner.
fn sign_in(connection: Connection, token: Str, tokens: Tokens) -> Text {
  claim if succeeds {
    any auth_throttle.verify_token_text(_, given, known) returned :valid(name) {
      given == token and identical(known, tokens) and name == result
    }
  }

  match auth_throttle.verify_token_text(connection.socket, token, tokens) {
    :valid(name) => name
    :invalid => fail Refusal.denied
    :try_later => fail Refusal.busy
  }
}

fn call_about(name: Str, day: Date) -> Call {
  if day > yesterday() { fail Refusal.early }
  Call { name, day }
}

fn yesterday() -> Date { time.date(Clock.now() - 24h) }

fn look_up(day: Date) -> Text {
  list = database.state().list_for(day) else return protocol.format_no_list(day)
  protocol.format_list(day, list)
}

// A year of long lists takes seconds, in which other callers must still be served.
fn look_up_span(span: Span, size: ListSize) -> Text {
  // It saves nothing, and starts no run.
  claim never uses saved_state.Database.change
  claim never uses Switchboard

  archive = database.state()
  found = cores.compute(() => add_up_days(archive, span, size)) else fail Refusal.down
  protocol.format_span_list(span, found)
}

fn look_up_progress(plan: Plan, day: Date) -> Text {
  archive = database.state()
  if not archive.has_list(day) { return protocol.format_no_list(day) }
  if archive.is_final(day) { return protocol.format_final_progress(day) }
  protocol.format_progress(
    day,
    catch_up.round_number(day),
    catch_up.awaited_sites(archive, plan, day),
  )
}

pub fn send_goodbye(socket: net.Conn, reason: listener.EndReason) {
  refusal: Refusal = match reason {
    :full => :busy
    :draining => :down
    :too_long => :syntax
    :idle | :stopped(_) | :closed | :aborted => return
  }

  _ = Net.write(socket, protocol.format_refusal(refusal))
}
