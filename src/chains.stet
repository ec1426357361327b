// A chain is a train's vessels, in order. Many trains can share one, so this works out what a chain
// can run without listing them. In `usable`, each step has a row that says which units it may use.
import ./search { Train }

pub type Chain = List<Size>

// For each number of steps, from none to all, whether a chain can run just that many. Each of its
// vessels has to run at least one.
pub type Reach = List<Bool>

pub fn empty_reach(usable: [List<Bool>]) -> Reach {
  List.filled_by(usable.size + 1, done => done == 0)
}

// The reach of a chain once `unit` is added to it.
pub fn extended_reach(usable: [List<Bool>], reach: Reach, unit: Size) -> Reach {
  var extended: Reach = [false]
  for step, row in usable { extended.push(row[unit] and (reach[step] or extended[step])) }

  extended
}

// Of the trains that share a chain, returns the one whose transfers come latest. Keeping the batch
// in each vessel for as long as it can stay might leave the next one no step to run. So this works
// back from the end, and hands the earlier steps to the earlier vessels as soon as they can run
// them.
pub fn latest_train(usable: [List<Bool>], chain: Chain) -> Train {
  var reaches: List<Reach> = [empty_reach(usable)]
  for at, unit in chain { reaches.push(extended_reach(usable, reaches[at], unit)) }

  var train = List.filled(usable.size, Size(0)), vessels = chain.size
  for step in reverse 0..usable.size {
    train[step] = chain[vessels - 1]
    if reaches[vessels - 1][step] { vessels -= 1 }
  }

  train
}
