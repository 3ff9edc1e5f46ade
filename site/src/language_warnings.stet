// What Edit says about the languages that have been taken off a country, or typed another way.
import locale
import ../../src/countries { ShownCountry }
import ../../src/languages
import ../../src/outlook { ListedBundle }

// `bundles` is the country's checklist, and `shown` is the languages as its form now shows them.
pub view LanguageWarnings(country: ShownCountry, bundles: List<ListedBundle>, shown: List<Text>) {
  live missing = country.details.languages.map(it => it.name).filter(it => not shown.has(it))
  var asked: List<Text> = []
  var answer: List<Text> = []

  // Save may be pressed before the answer comes, so until then this goes by what's shown.
  live kept = if @asked == shown { @answer } else { shown }
  live left_behind = languages_with_work(bundles).filter(it => not @kept.has(it))
  live respelled = @missing.filter(it => @kept.has(it))

  // Whether a spelling stays depends on the language's jobs, and on who else has it. This isn't a
  // live query, since the form couldn't be sent while one was loading.
  task ask {
    run while not @missing.is_empty()
    restart on shown, bundles

    loop {
      @answer = await Server.languages.as_saved(country.id, shown) catch _ {
        await sleep(3s)  // The form works without an answer, so this just tries again.
        continue
      }

      @asked = shown
      return
    }
  }

  if not @left_behind.is_empty() {
    <p class="alert warning" role="alert">
      "The work on {locale.list(@left_behind)} won't carry over. "
      "To correct a language's name and keep its work, cancel and use Rename."
    </p>
  }
  for name in @respelled {
    <p class="alert" role="status">
      "{name} will stay spelled that way. To change that, cancel and use Rename."
    </p>
  }
}

// Those that have a claimed, finished or reopened job.
fn languages_with_work(bundles: [ListedBundle]) -> List<Text> {
  bundles
    .filter(
      it => it.subject.scope is :language and it.jobs.any(job => job.status is not :unclaimed)
    )
    .map(it => it.name)
}
