// Decides whose story it is when several posts have had one link and text.
import ../backlog { Backlog }
import ../stories { Fingerprint, Story }
import ./clues { dates_differ, ids_differ }
import ./records { Record }

// Posts with one link and text get one story. For each record, returns whether that's another's.
pub fn find_twins(records: [Record], queue: Backlog) -> List<Bool> {
  claim result.size == records.size

  var best_fits = Map<Fingerprint, Fit>()
  for record in records {
    story = queue.unread(record.story) else continue
    fit = fit_of(record, story)
    edit best = best_fits.get_or_insert(story.fingerprint, fit)
    if fit > best { best = fit }
  }

  records.map(record => {
    story = queue.unread(record.story) else return record.is_twin
    fit_of(record, story) < best_fits[story.fingerprint] or is_unlike(record, story)
  })
}

// Whether a post that's new to its feed has a link and text that another's unread story has had.
pub fn starts_as_twin(record: Record, queue: Backlog) -> Bool {
  queue.unread(record.story) is some(story) and is_unlike(record, story)
}

// How well a post fits a story. Of two that are otherwise equal, the older was queued first.
data Fit { agreeing: Size, has_title: Bool, age: Duration }

Fit is Ordered

fn fit_of(record: Record, story: Story) -> Fit {
  has_title = record.title == story.title
  agreements = [has_title, record.id == story.id, record.published == story.published]
  Fit {
    agreeing: agreements.count(agrees => agrees),
    has_title,
    age: Moment.epoch() - (record.published else Moment.epoch()),
  }
}

// The story's post may be in another feed. It takes the title too, since two feeds that carry one
// post may each give it their own id and date.
fn is_unlike(record: Record, story: Story) -> Bool {
  record.title != story.title
    and ids_differ(record.id, story.id)
    and dates_differ(record.published, story.published)
}
