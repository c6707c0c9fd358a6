// Maintains the top matches for many standing queries as items arrive and expire, and retains only
// the items that could still become a winner.
//
// It reads no clock. The caller says what time it is, by calling `advance`.

pub module

import ./core/changes
import ./core/hits
import ./core/matcher
import ./core/refusals
import ./core/term_index

pub type Matcher<T: Owned> = matcher.Matcher<T>
pub type QueryId = term_index.QueryId
pub type Weight = term_index.Weight
pub type ItemId = hits.ItemId
pub type Score = hits.Score
pub type Hit<T: Owned> = hits.Hit<T>

pub type Update<T: Owned> = matcher.Update<T>
pub type Changes<T: Owned> = changes.Changes<T>
pub type Exit = changes.Exit
pub type Move = changes.Move
pub type Entry<T: Owned> = changes.Entry<T>

pub type ClockWentBack = refusals.ClockWentBack
pub type NotProvisional = refusals.NotProvisional
pub type CannotSetPlaces = refusals.CannotSetPlaces
pub type PlacesRefusal = refusals.PlacesRefusal
pub type ChangesDoNotFit = changes.ChangesDoNotFit
