// Runs before the page does, for sound.py. It has the page render its sound to memory.
const rate = 24000, seconds = 7;
let studio;

window.AudioContext = class extends OfflineAudioContext {
  constructor() {
    super(2, rate * seconds, rate);
    studio = this;
  }
};

// What would have been heard, or null if the page has made no sound.
async function recording() {
  if (!studio) return null;
  const sound = await studio.startRendering();
  const [left, right] = [0, 1].map(channel => [...sound.getChannelData(channel)]);
  return { rate, left, right };
}
