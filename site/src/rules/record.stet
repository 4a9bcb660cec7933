// What's saved of the prints. There are two kinds of record:
//
// - A *base* begins a print. It has the print's number, its first paper and its first layer. Older
//   versions saved all of a print as its base, so one may have up to four layers.
// - An *overprint* has one layer, and names the print that it goes onto.
//
// An overprint that finds its print full or gone is a *stray*, and begins a print of its own. Only
// then does its paper count. Its number never does, but older versions need one to read it.
import json { Json }
import ./print { Layer, Paper, Print, max_layers }

// The id of the print that an overprint was meant for, and when it was made, in milliseconds.
pub data Onto { print: Text, time: Int }

pub data Record { number: Int, paper: Paper, layers: List<Layer>, onto: Onto? = none }
  where 1 <= layers.size <= max_layers

pub Record is Json

pub fn Record.base(take sheet: Print) -> Record {
  Record { number: sheet.number, paper: sheet.paper, layers: sheet.layers }
}

pub fn Record.is_base(self) -> Bool { @onto is none }

// A base counts as older than any overprint.
pub fn Record.time(self) -> Int { @onto?.time else 0 }
