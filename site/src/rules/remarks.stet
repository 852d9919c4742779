// A line that the page says about a limit, a trip or a document.

// These are green, amber and red.
pub type Tone = fine | doubt | over

pub data Remark { tone: Tone, text: Text }
