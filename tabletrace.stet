// Pushes whole sets of inputs through rule tables that rewrite fields and forward to one another,
// and finds where each ends up.
//
// This module and its parts check what the caller wrote, turn its names into numbers for the
// modules in core/, and turn their answers back. meanings.stet defines the words that the public
// claims use.

pub module

must terminate
must not panic

part comparisons
part courses
part fields
part meanings
part names
part networks
part pairs
part printing
part problems
part proofs/agreement
part proofs/differences
part proofs/widening
part regions
part reports
part requirements
part rules
part versions

import ./core/examples { Usual }
import ./core/flows
import ./core/hiders { Hiders }
import ./core/patterns { Bounds, Condition, Pattern }
import ./core/regions
import ./core/rewrites { Rewrites }
import ./core/routes { Rule, Rulebook, State }
import ./core/spans { Span, Spans }
