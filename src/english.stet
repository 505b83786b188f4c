// The lists of words that several parts of the reader share. A part that needs more words adds them
// to one of these under a name of its own, and says why.

pub const articles = ["a", "an", "the"]
pub const possessives = ["his", "her", "their"]
pub const determiners = articles[..] + possessives[..]

pub const prepositions = ["against", "at", "by", "for", "from", "in", "on", "past", "to", "with"]

// Each starts a clause with a subject and a time of its own.
pub const conjunctions = ["as", "while", "when", "but", "after", "following", "before", "until"]

pub const relative_pronouns = ["that", "which"]

// What comes after one of these had already happened.
pub const lead_ins = ["after", "following", "despite"]

pub const goal_nouns = ["goal", "opener", "equaliser", "equalizer", "winner"]
pub const celebrating = ["celebrates", "celebrate", "celebrating"]

pub const weekdays = ["monday", "tuesday", "wednesday", "thursday", "friday", "saturday", "sunday"]
