// Runs in the page, for colors.py.
var shapes = new Map()
var pixel = new OffscreenCanvas(1, 1).getContext("2d", { willReadFrequently: true })

function shownIn(scope) {
  return [...document.querySelectorAll(`:is(${scope}) *`)].filter(it => it.checkVisibility())
}

// By default, a browser prints only the backgrounds that a page insists on.
function background(element) {
  const style = getComputedStyle(element)
  if (matchMedia("print").matches && style.printColorAdjust != "exact") return ["transparent", "none"]
  return [style.backgroundColor, style.backgroundImage]
}

// Paints the colors over each other on white, and returns the result's red, green and blue.
function blend(colors) {
  for (const color of ["white", ...colors]) {
    pixel.fillStyle = color
    pixel.fillRect(0, 0, 1, 1)
  }

  return [...pixel.getImageData(0, 0, 1, 1).data.slice(0, 3)]
}

// A shape has no words of its own, so its background is all that shows it. A stop's label stands
// beside it.
function noteShapes(scope) {
  shapes.clear()
  for (const element of shownIn(scope)) {
    const [color, image] = background(element)
    const isPainted = color != "rgba(0, 0, 0, 0)" || image != "none"
    const isWordless = element.matches(".stop") || (!element.textContent && !element.matches("input"))
    if (isPainted && isWordless) shapes.set(element, `${[color, image]}`)
  }

  return shapes.size
}

// Each shape has to keep its color, and an unassigned one its stripes.
function lostShapes() {
  return [...shapes]
    .filter(([element, paint]) => `${background(element)}` != paint)
    .map(([element]) => `${describe(element)} loses its paint`)
}

// Words need WCAG's contrast of 4.5 with what's behind them.
function faintWords(scope) {
  return shownIn(scope).filter(element => {
    if (![...element.childNodes].some(it => it.nodeType == Node.TEXT_NODE && it.data.trim())) return false
    const behind = []
    for (let it = element; it; it = it.parentElement) {
      if (!it.matches(".stop")) behind.unshift(background(it)[0])
    }

    const pair = [behind, [...behind, getComputedStyle(element).color]].map(it => luminance(blend(it)))
    return (Math.max(...pair) + 0.05) / (Math.min(...pair) + 0.05) < 4.5
  }).map(element => `"${element.textContent}" in ${describe(element)} is too faint`)
}

function luminance(color) {
  const [red, green, blue] = color.map(it => it / 255)
    .map(it => it <= 0.04045 ? it / 12.92 : ((it + 0.055) / 1.055) ** 2.4)
  return 0.2126 * red + 0.7152 * green + 0.0722 * blue
}

function describe(element) {
  const panel = element.closest(".panel, .top-bar, .preface, dialog")
  return `${element.localName} "${element.className}" of "${panel?.className}"`
}
