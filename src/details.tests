import ./cases
import ./fixtures
import ./model_views
import ./setting

type Few = Int where 0 <= it <= 40

test "collections are listed alike however few may be kept at once" (seed: u32, most_kept: Few) {
  case = cases.draw(seed)
  scenario = fixtures.scenario_of(case)
  settings = case.settings.map(knobs => setting.parse(knobs.name()))
  :scored(scores) = comparison.compare(scenario, settings).verdict else return

  var printed = List<u8>()
  collections(scenario, scores, bytes => printed.extend(bytes), most_kept)
  expect printed.utf8_lossy() == model_views.collections(case)

  // All the settings that fit are played together, and only a lone one can be over the limit.
  counts = scores.map(score => score.runtime.ledger.collections_finished)
  size = next_played_together(scores, most_kept).size
  expect size == 1 or counts[..size].sum() <= most_kept
  expect size == scores.size or counts[..size + 1].sum() > most_kept
}
