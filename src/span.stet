// A run of numbered things, such as a text's bytes or an outline's paragraphs.

// Those from `start` up to `end`, which isn't included.
pub data Span { start: Size, end: Size }
