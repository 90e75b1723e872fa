// The interview so far. It's kept in the browser, so a reload loses nothing.
import storage
import ./interview/answers { Answers }
import ./interview/assessment { assess }

live saved = storage.slot("answers", Answers {})

pub live answers = @saved.value
pub live assessment = assess(@answers)

pub fn update(change: pure fn(edit Answers)) { @saved.change(change) }

pub fn start_with(fresh: Answers) { @saved.set(fresh) }
