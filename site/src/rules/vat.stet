// A vat is an outlet. Whatever reaches it leaves a stripe on its bolt of cloth.
import json { Json }
import ./grid { Spot }
import ./liquid { Liquid }

// `order` is the dyes that its bolt has to get. With none, it's a rag vat, which takes anything.
pub data Vat is Json { spot: Spot, order: List<Liquid>? = none }

pub type Progress = rags | waiting | filled | spoiled

// Water only leaves a thin undyed line, which a customer doesn't mind.
pub fn dyes_in(stripes: [Liquid]) -> List<Liquid> { stripes.filter(stripe => stripe != :water) }

// How many of the order's stripes the bolt has, up to its first wrong one.
pub fn Vat.matched(self, stripes: [Liquid]) -> Size {
  spec wanted = @order else []
  spec got = stripes.filter(stripe => stripe != :water)
  claim result <= min(wanted.size, got.size) and got[..result] == wanted[..result]
  claim result == min(wanted.size, got.size) or got[result] != wanted[result]

  order = @order else return 0
  dyed = dyes_in(stripes)
  var count: Size = 0
  while count < order.size and count < dyed.size and dyed[count] == order[count] { count += 1 }
  count
}

pub fn Vat.progress(self, stripes: [Liquid]) -> Progress {
  spec got = stripes.filter(stripe => stripe != :water)
  claim (result == :rags) == (@order is none)
  claim (result == :filled) == (@order == got)

  // An order is spoiled just when no more stripes could fill it.
  claim if @order is some(wanted) {
    (result == :spoiled) == (got.size > wanted.size or got != wanted[..got.size])
  }

  order = @order else return :rags
  dyed = dyes_in(stripes)
  if dyed == order { return :filled }
  if @matched(stripes) == dyed.size { :waiting } else { :spoiled }
}
