// Runs before the page does, for replaced_dances.py. It follows what the page asks of Web Audio.
// A dance is all the sources that are started in one go.
const wires = new WeakMap(), ends = new WeakMap(), dances = [];
let starting = null;

function after(type, method, listen) {
  const original = type.prototype[method];
  type.prototype[method] = function (...args) {
    const result = original.apply(this, args);
    listen(this, ...args);
    return result;
  };
}

after(AudioNode, "connect", (node, to) => wires.set(node, [...wires.get(node) ?? [], to]));
after(AudioNode, "disconnect", (node, from) =>
  wires.set(node, from ? wires.get(node).filter(to => to !== from) : []));
after(AudioScheduledSourceNode, "stop", (source, when = 0) => ends.set(source, when));

for (const type of [AudioScheduledSourceNode, AudioBufferSourceNode]) {
  after(type, "start", source => {
    if (!starting) {
      dances.push(starting = []);
      queueMicrotask(() => starting = null);
    }
    starting.push(source);
  });
}

function reachesSpeakers(node) {
  return node instanceof AudioDestinationNode || (wires.get(node) ?? []).some(reachesSpeakers);
}

// For each dance so far, whether it's connected, and for how many more seconds it's due to play.
function work() {
  return dances.map(sources => ({
    connected: sources.some(reachesSpeakers),
    seconds: Math.max(...sources.map(it => (ends.get(it) ?? 1e9) - it.context.currentTime)),
  }));
}
