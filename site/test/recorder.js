// Takes the place of the sound card. The page builds its usual graph of Chromium's own audio nodes,
// which is rendered into a buffer once the test has played. Its times come from the page's clock,
// so a recording is the same however slow the machine is.
window.recorders = [];

window.AudioContext = class extends OfflineAudioContext {
  #began = performance.now();
  #suspendedAt = null;
  #call = null;

  constructor() {
    super(2, LONGEST_RECORDING, SAMPLE_RATE);
    recorders.push(this);
  }

  get state() {
    return this.#suspendedAt === null ? "running" : "suspended";
  }

  get currentTime() {
    return Math.round((this.#suspendedAt ?? performance.now()) - this.#began) / 1000;
  }

  async suspend() {
    this.#suspendedAt ??= performance.now();
  }

  // A phone takes the sound away for a call, and a page that asks for it back has to wait.
  takeCall(seconds) {
    this.suspend();
    this.#call = new Promise((hangUp) => setTimeout(hangUp, 1000 * seconds));
  }

  async resume() {
    await this.#call;
    if (this.#suspendedAt !== null) this.#began += performance.now() - this.#suspendedAt;
    this.#suspendedAt = null;
  }

  // Returns each channel's samples in base64.
  async render(seconds) {
    const sound = await this.startRendering();
    const bytes = 4 * Math.round(seconds * SAMPLE_RATE);
    return [0, 1].map((side) => new Uint8Array(sound.getChannelData(side).buffer, 0, bytes).toBase64());
  }
};

// To a sound card, a time that's left out or already past means now.
for (const [type, name] of [[AudioBufferSourceNode, "start"], [AudioScheduledSourceNode, "stop"]]) {
  const schedule = type.prototype[name];
  type.prototype[name] = function (when = 0, ...rest) {
    schedule.call(this, Math.max(when, this.context.currentTime), ...rest);
  };
}
