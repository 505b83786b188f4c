// All that a caption says which the record could contradict.
import ./actions { Mention }
import ./names { Directory }
import ./record { Event, Shirt }
import ./stated_scores { StatedScore }

pub data Caption { mentions: List<Mention>, scores: List<StatedScore> }

pub fn Caption.read(directory: Directory, text: Str) -> Caption {
  parts = directory.read(text)
  var caption = Caption { mentions: [], scores: [] }
  for sentence in parts.split_where(part => part is :token(:stop)) {
    caption.mentions.append(actions.read(sentence))
    caption.scores.append(stated_scores.read(sentence))
  }

  caption
}

// Whether the caption says that the picture is of this event, by naming someone for their part in
// it.
pub fn Caption.identifies(self, event: Event) -> Bool {
  @mentions.any(
    mention => mention.doer_in(event) is some(doer) and mention.name.likeliest().has(doer)
  )
}

pub fn Caption.names(self, shirt: Shirt) -> Bool {
  @mentions.any(mention => mention.name.likeliest() is [only] and only == shirt)
}
