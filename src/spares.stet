// Large lists that cores have finished with. Using them again takes far less memory than having one
// core free what another allocated. Only put back what was taken, so that there are never many.
import ./readings { Readings }

pub type Store { buffers: List<List<u8>> = [], readings: List<Readings> = [] }

pub locked port Spares = Store { take_buffer, put_buffer, take_readings, put_readings }

default Spares = Store {}

// It may have any size, and any contents.
fn Store.take_buffer(edit self) -> List<u8> { @buffers.pop() else [] }
fn Store.put_buffer(edit self, take buffer: List<u8>) { @buffers.push(buffer) }

fn Store.take_readings(edit self) -> Readings { @readings.pop() else Readings() }

fn Store.put_readings(edit self, take used: Readings) {
  used.clear()
  @readings.push(used)
}
