// A coordinator that finds each day's most requested files across many edge sites.
import cli
import json
import net
import settings
import system
import tasks
import server/config { Tokens }
import server/listener
import server/saved_state
import ./answers
import ./archive { database }
import ./catch_up { CatchUps }
import ./catch_up_call
import ./coordinator
import ./plan { Plan }
import ./protocol
import ./ranking { ListSize }
import ./reset_call
import ./seats { Seats }
import ./site { max_sites }
import ./site_call
import ./switchboard { Switchboard }
import ./talk { Access }

// No other code reports a site's counts or shows a list, so the claims on these cover every way in.
claim never uses switchboard.Board.deliver except [site_call.put_question]
claim never uses site_call.put_question except [site_call.serve]
claim never uses site_call.serve except [talk.serve_request]
claim never uses protocol.format_list except [talk.look_up]
claim never uses talk.look_up except [talk.serve_request]
claim never uses protocol.format_span_list except [talk.look_up_span]
claim never uses talk.look_up_span except [talk.serve_request]
claim never uses archive.Archive.accept except [catch_up.save]
claim never uses catch_up.save except [catch_up_call.put_open_question]
claim never uses catch_up_call.put_open_question except [catch_up_call.serve]
claim never uses catch_up_call.serve except [talk.serve_request]
claim never uses archive.Archive.reset except [catch_up.save_reset]
claim never uses catch_up.save_reset except [reset_call.serve]
claim never uses reset_call.serve except [talk.serve_request]
claim never uses protocol.format_progress except [talk.look_up_progress]
claim never uses talk.look_up_progress except [talk.serve_request]

// Nor does any other code publish a list or open a round.
claim never uses archive.Archive.publish except [
  coordinator.try_to_publish,
  catch_up.try_to_move_on,
]

claim never uses switchboard.Board.open_round except [coordinator.ask]
claim never uses coordinator.ask except [coordinator.relay]
claim never uses coordinator.relay except [coordinator.run_rounds]

// Nor does any add to a catch-up's answers, or drop them.
claim never uses answers.SavedAnswers.add except [archive.Archive.accept]

claim never uses answers.SavedAnswers.drop_day except [
  archive.Archive.publish,
  answers.SavedAnswers.start_again,
]

claim never uses answers.SavedAnswers.start_again except [
  archive.Archive.drop_outdated,
  archive.Archive.reset,
]

// An answer is saved in one change, so only the protocol's limits should apply to it.
const store_options = saved_state.Options { max_change_bytes: system.no_limit }

// Finds each day's most requested files across many edge sites.
// SITE_TOKENS lists the sites, and READER_TOKENS who may read the lists, as name:token,name:token.
data Options is cli.Cli {
  listen: net.Address,           // where sites and readers connect
  data: cli.File?,               // the folder for the lists and saved answers (data by default)
  top: ListSize = 10,            // how many files a list has
  call_window: Duration = 10m,   // how long after a day's first call the other sites have to answer
  round_timeout: Duration = 1m,  // how long a site has to answer in rounds 2 and 3, or a catch-up
} where call_window > 0s and round_timeout > 0s, "a time limit has to be more than zero"

// The library refuses control characters, but a request can't carry every token that it takes. It
// keeps only their hashes, so this looks at the setting itself.
fn read_tokens(name: Literal, max_size: Int) -> Tokens {
  tokens = config.tokens_from_env(name)
  secret = settings.secret(name) else panic("the library refuses an empty setting")
  listed = tokens_in(secret.expose()) else fail config.invalid(name, "it isn't valid JSON")
  if listed.any(token => token.has(' ') or token.size > max_size) {
    fail config.invalid(
      name,
      "a token with a space or over {max_size} bytes can't sign in. Is a comma missing?",
    )
  }

  tokens
}

// The setting is name:token pairs, or a JSON object that has each token's name.
fn tokens_in(setting: Str) -> List<Text>? {
  if setting.trim().starts_with("\{") { return json.try_decode<Map<Text, Text>>(setting)?.keys() }
  setting.split(',').filter_map(pair => pair.cut(':').1).map(token => copy token)
}

fn read_access() -> Access {
  sites = read_tokens("SITE_TOKENS", protocol.max_site_token_size)
  readers = read_tokens("READER_TOKENS", protocol.max_reader_token_size)
  if not (1 <= sites.names().size <= max_sites) {
    fail config.exit_error(2, "SITE_TOKENS has to list from 1 to {max_sites} sites")
  }

  if sites.overlaps(readers) {
    fail config.exit_error(2, "a token is in both SITE_TOKENS and READER_TOKENS")
  }

  Access { sites, readers }
}

fn run_listener(address: net.Address, access: Access, plan: Plan) {
  has_listened = listener.serve(
    address.host,
    address.port,
    talk.options,
    port => Console.line("listening on {address.line_with_port(port)}"),
    connection => talk.handle_connection(edit connection, access, plan),
    talk.send_goodbye,
    background: () => {
      _ = tasks.all(() => coordinator.serve(plan), () => catch_up.serve(plan))
    },
  )
  if not has_listened { tasks.quit(1) }
}

// The exit code is 2 for a bad setting, 3 if the data is in use, 4 if it's damaged, and 1 for any
// other failure.
fn main() {
  system.private_file_modes()
  options = cli.read<Options>("toplist")
  access = read_access()
  plan = Plan {
    site_names: access.sites.names(),
    size: options.top,
    call_window: options.call_window,
    round_timeout: options.round_timeout,
  }

  data: Path = options.data?.path() else "data"
  with saved_state.Store = database.open_in(data, store_options),
      Seats = seats.new(talk.options.effective_max_connections(), plan.site_names.size),
      Switchboard = switchboard.new(),
      CatchUps = catch_up.new() {
    database.upkeep().run(() => {
      catch_up.resume(plan)
      run_listener(options.listen, access, plan)
    })
  }
}
