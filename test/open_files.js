// This runs in the page, for open_files.py. A file can't be read until its `finish` is called.

const farm = "CAT#\nO#OX\nWET#\nAcross\n1 Mouser\n3 Beast\n4 Soaked\nDown\n1 Dairy animal\n2 Toddler"
const longWayRound = samples.split(/Title: .*/)[3]

const pause = (milliseconds = 20) => new Promise(resume => setTimeout(resume, milliseconds))
const all = selector => [...document.querySelectorAll(selector)]
const addButton = () => document.querySelector(".import .primary")
const isReading = () => /Reading/.test(document.querySelector(".import").innerText)
const titles = () => all(".pick b").map(title => title.textContent)

function expect(what, found, wanted) {
  const [left, right] = [found, wanted].map(value => JSON.stringify(value))
  if (left != right) throw Error(`${what}: ${left}, and not ${right}`)
}

async function press(label) {
  all("button").findLast(button => button.textContent.trim() == label).click()
  await pause()
}

function slowFile(title, puzzle) {
  const bytes = new TextEncoder().encode(`Title: ${title}\n${puzzle}`)
  const file = new File([bytes], `${title}.txt`)
  const contents = new Promise(resolve => file.finish = () => (resolve(bytes.buffer), pause()))
  return Object.assign(file, { title, arrayBuffer: () => contents })
}

async function choose(files) {
  const input = document.querySelector(".import input[type=file]"), chosen = new DataTransfer()
  for (const file of files) chosen.items.add(file)
  input.files = chosen.files
  input.dispatchEvent(new Event("change", { bubbles: true }))
  await pause()
  return files
}

const hundred = () => Array.from({ length: 100 }, (_, at) => slowFile(`Day ${100 - at}`, longWayRound))

async function addWaitsForAllOfThem() {
  const files = await choose(hundred())
  for (const file of files) {
    expect(`before ${file.name}, [reading, disabled]`, [isReading(), addButton().disabled], [true, true])
    await file.finish()
  }

  expect("reading at the end", isReading(), false)
  await press("Add 100 puzzles")
  expect("the puzzles", titles(), files.map(file => file.title))
}

async function cancelDropsThemAll() {
  const files = await choose(hundred())
  for (const file of files.slice(0, 32)) await file.finish()
  await press("Cancel")
  await press("Paste or open many")
  await (await choose([slowFile("Farm", farm)]))[0].finish()
  const offer = () => [addButton().textContent, addButton().disabled]
  expect("at once", offer(), ["Add 1 puzzle", false])
  for (const file of files) await file.finish()
  await pause(60_000)
  expect("a minute later", offer(), ["Add 1 puzzle", false])
}

// Starts with no puzzles and the dialog open, and leaves the outcome in the page's title.
async function run(check) {
  try {
    await pause(1000)
    for (const label of ["Puzzles", "Remove all", "Remove 5 puzzles", "Paste or open many"]) await press(label)
    await check()
    document.title = "passed"
  } catch (error) {
    document.title = error.message
  }
}
