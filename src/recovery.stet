// Finishes what a run that was killed, or that ended with an error, left undone.
import io
import ./fleet { Fleet, Slot, unknown_version }
import ./originals
import ./problems { Problem }
import ./trial_steps

// Ends every trial that an earlier run left open, and sets aside every original that it left in the
// spare. It tries them all even if one fails.
pub fn recover(fleet: Fleet) {
  // No other spare is ever taken for an original.
  claim before originals.set_aside(slot) {
    any Slot.load(place) returned record { identical(place, slot) and record.is_spare_original }
  }

  names = fleet.known_names()

  // An earlier run may have been stopped before it had synced a record that this one relies on.
  io.sync_all(names.map(name => fleet.slot(name).home))

  var messages = List<Text>()
  for name in names {
    slot = fleet.slot(name)
    {
      record = slot.load()
      if record.is_spare_original { originals.set_aside(slot) }
      if record.trial is some(trial) {
        trial_steps.put_back(fleet, slot)
        version = trial.version else unknown_version
        Console.print("{name} has its old tree back: its trial of {version} didn't finish")
      }
    } catch e {
      messages.push("{e}")
    }
  }

  if not messages.is_empty() { fail Problem { message: messages.join("; ") } }
}
