// The settings that runs and catch-ups go by.
import ./ranking { ListSize }

pub data Plan {
  site_names: List<Text>,
  size: ListSize,
  call_window: Duration,    // For a run's round 1, from the first call.
  round_timeout: Duration,  // For each of a run's later rounds, and each question of a catch-up.
}
