// Results leaving this browser as files.
import browser
import ../rules/results { Results }
import ./clock
import ./team

pub fn hand_in(name: Str) { download(name, [team.results_of(name)]) }

pub fn download_all() { download("team", team.all_results()) }

fn download(whose: Str, everyone: [Results]) {
  when = clock.local_text(Clock.now()).replace(" ", "-").replace(":", "")
  Files.download(File([results.write(everyone)], "results-{whose}-{when}.json"))
}
