// Runs before the page does, for sound.py. It presses the buttons that the address lists after its
// #, and posts what would have been heard.
const rate = 24000, seconds = 7;
let studio;

window.AudioContext = class extends OfflineAudioContext {
  constructor() {
    super(2, rate * seconds, rate);
    studio = this;
  }
};

async function until(find) {
  while (!find()) await new Promise(resolve => setTimeout(resolve, 50));
  return find();
}

function button(label) {
  return [...document.querySelectorAll("button:enabled")]
    .find(it => (it.ariaLabel ?? it.textContent).trim() === label);
}

(async () => {
  for (const label of decodeURIComponent(location.hash.slice(1)).split(",")) {
    (await until(() => button(label))).click();
  }

  const sound = await (await until(() => studio)).startRendering();
  const [left, right] = [0, 1].map(channel => [...sound.getChannelData(channel)]);
  await fetch("/recording", { method: "POST", body: JSON.stringify({ rate, left, right }) });
})();
