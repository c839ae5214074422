// Each subject has a hue, which its topics and its questions share.

// style.css has this many, as the classes subject-0 to subject-7. Later subjects use them again.
const hue_count = 8

// `subject` is its position in the outline.
pub fn hue_class(subject: Size) -> HtmlName { "subject-{subject % hue_count}" }
