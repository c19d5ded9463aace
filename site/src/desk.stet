// The page's state: her notebook, which is saved in the browser, and today's date.
import locale
import storage
import time { Date }
import ./catalog { catalog }
import ./notebook { Notebook }
import ./search { Brief, Metaphor }

live saved = storage.slot("notebook", Notebook())

pub live notebook = @saved.value
pub var today = local_today()

fn local_today() -> Date { locale.local_date(Clock.now()) else time.date(Clock.now()) }

// The page may be left open overnight, and scenes come back at midnight.
task follow_the_date {
  loop {
    await sleep(1m)
    @today = local_today()
  }
}

pub fn metaphors_for(brief: Brief) -> List<Metaphor> {
  search.find(catalog.web, catalog.scenes, @notebook, brief, @today)
}
