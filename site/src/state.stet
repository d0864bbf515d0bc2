// The desk that's open, which is saved in the browser. Only the functions here can change it.
import storage
import ./projection { project }
import ./sample
import ./standing

live store = storage.slot("desk", sample.desk())

pub live race = @store.value.race
pub live scenario = @store.value.scenario
pub live outlook = project(@race, @scenario)
