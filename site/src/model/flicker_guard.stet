// Keeps the warning of an emptying felt from flickering. Only warnings.stet asks it anything.
//
// Any one threshold would be crossed over and over by rounding, so a loss has to be clear before it
// counts, and then counts until it stops.
import ./alcohol { milliliter }

// This is a tenth of a milliliter an hour. Rounding moves a steady felt's loss by a third of that.
const clear_loss = milliliter / 10 / 3600

internal type FlickerGuard { is_counting: Bool = false }

internal fn FlickerGuard.new() -> FlickerGuard { FlickerGuard {} }

// A loss is what evaporates from the felt in a second, less what drips in.
internal fn FlickerGuard.counts(self, loss: Int) -> Bool {
  loss > if @is_counting { 0 } else { clear_loss }
}

internal fn FlickerGuard.note_second(edit self, loss: Int) { @is_counting = @counts(loss) }
