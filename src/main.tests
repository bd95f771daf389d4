// The tests of whole commands are in command_tests/. This file has what needs main's own names.
import server/scenarios

// Runs the scene on a simulated machine, where `run_command` starts the real main.
pub fn with_tool(scene: fn()) { scenarios.run(main, autostart: false, scene) }

// `Options` names files, so a test can't parse one. These are its scoring options.
data ScoringOptions { lengths: Lengths, fields: Fields, title_weight: TitleWeight }

ScoringOptions is cli.Cli { lengths as "--lengths", fields as "--fields" }

test "a row's options are read back as its own settings" (settings: Settings, divisor: u16) {
  // Most of these weights need all of their digits.
  title_weight = each(settings.title_weight, TitleWeight(1000.0 / (F64(divisor) + 1.1)))
  text = report.options_text(Settings { ..settings, title_weight })
  expect cli.parse<ScoringOptions>("truelengths", text.words().list())
    == ScoringOptions { lengths: settings.lengths, fields: settings.fields, title_weight }
}
