// Runs before the page does, for sound.py. It starts the show, and posts what would have been heard.
const rate = 24000, seconds = 4;
let studio;

window.AudioContext = class extends OfflineAudioContext {
  constructor() {
    super(2, rate * seconds, rate);
    studio = this;
  }
};

const waiting = setInterval(async () => {
  if (!studio) return document.querySelector(".lobby .primary")?.click();
  clearInterval(waiting);
  const sound = await studio.startRendering();
  const [left, right] = [0, 1].map(channel => [...sound.getChannelData(channel)]);
  await fetch("/recording", { method: "POST", body: JSON.stringify({ rate, left, right }) });
}, 200);
