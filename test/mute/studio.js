// Runs before the page does. The page gets an offline audio context, and its frames follow that
// context's clock, so a recording is the same however slow the machine is. mute.py sets `rate`, in
// samples a second, and `frame`, in seconds.
const frameCount = 500;
const studio = new OfflineAudioContext(1, frameCount * frame * rate, rate);
window.AudioContext = function () { return studio; };

const waiting = new Map();
let lastRequest = 0;
window.requestAnimationFrame = (callback) => { waiting.set(++lastRequest, callback); return lastRequest; };
window.cancelAnimationFrame = (request) => waiting.delete(request);

const notes = new Set();
let isDroppingNotes = false;
const start = OscillatorNode.prototype.start;
OscillatorNode.prototype.start = function (time) {
  notes.add(time);
  start.call(this, isDroppingNotes ? frameCount * frame : time);
};

localStorage.clear();
localStorage.sketches = JSON.stringify({ entries: [{ night: 1, word: "JAZZ", heights: [0, 2, 1, -1] }] });

// Lets the page finish answering an event.
const settle = () => scheduler.postTask(() => {}, { priority: "background" });

async function press(label) {
  const find = () => [...document.querySelectorAll("button")]
    .find((button) => (button.ariaLabel ?? button.textContent).startsWith(label));
  while (!find()) await settle();
  find().click();
  await settle();
}

const actions = {
  off: () => press("Turn the sound off"),
  on: () => press("Turn the sound on"),
  "drop later notes": () => { isDroppingNotes = true; },
  "off in another tab": () => {
    localStorage.muted = "true";
    dispatchEvent(new StorageEvent("storage", { key: "muted", newValue: "true", storageArea: localStorage }));
    return settle();
  },
};

async function record(steps) {
  await press("JAZZ");
  await press("Light it");
  let litAt = null;
  for (let count = 1; count < frameCount; count++) {
    // Half a sample early, so that rounding can't put it off until the next block.
    studio.suspend(count * frame - 0.5 / rate).then(async () => {
      const now = studio.currentTime;
      while (steps.length && steps[0][0] < now + frame / 2) await actions[steps.shift()[1]]();
      const callbacks = [...waiting.values()];
      waiting.clear();
      for (const callback of callbacks) callback(now * 1000);
      await settle();
      if (document.querySelector(".open")) litAt ??= now;
      studio.resume();
    });
  }

  const bytes = new Uint8Array((await studio.startRendering()).getChannelData(0).buffer);
  const sound = btoa(Array.from(bytes, (byte) => String.fromCharCode(byte)).join(""));
  return { sound, notes: [...notes], litAt };
}
