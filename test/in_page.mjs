// These run in the page, and not in Node. Any function that's given to `tab.run` can call them.

export function press(label) {
  [...document.querySelectorAll("button")]
    .find(button => (button.ariaLabel ?? button.textContent.trim()) === label).click()
}

export function slide(label, value) {
  const slider = document.querySelector(`[aria-label='${label}']`)
  slider.value = value
  slider.dispatchEvent(new Event("input", { bubbles: true }))
}

export function fromBase64(text) {
  return Uint8Array.from(atob(text), letter => letter.charCodeAt(0))
}

// Gives Chromium's own decoder, once it has the whole file.
export async function decodeGif(base64) {
  const gif = new ImageDecoder({ data: fromBase64(base64), type: "image/gif" })
  await gif.tracks.ready
  await gif.completed
  return gif
}
