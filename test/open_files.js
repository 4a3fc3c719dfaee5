// This runs in the page, for open_files.py. A file can't be read until its `finish` is called.

const farm = "CAT#\nO#OX\nWET#\nAcross\n1 Mouser\n3 Beast\n4 Soaked\nDown\n1 Dairy animal\n2 Toddler"
const longWayRound = samples.split(/Title: .*/)[3]

const pause = (milliseconds = 20) => new Promise(resume => setTimeout(resume, milliseconds))
const all = selector => [...document.querySelectorAll(selector)]
const addButton = () => document.querySelector(".import .primary")
const isReading = () => /Reading/.test(document.querySelector(".import").innerText)
const titles = () => all(".pick b").map(title => title.textContent)

function expect(what, found, wanted) {
  const [left, right] = [found, wanted].map(value => JSON.stringify(value))
  if (left != right) throw Error(`${what}: ${left}, and not ${right}`)
}

async function press(label) {
  all("button").findLast(button => button.textContent.trim() == label).click()
  await pause()
}

// With no puzzle, the file isn't text.
function slowFile(title, puzzle) {
  const bytes = puzzle ? new TextEncoder().encode(`Title: ${title}\n${puzzle}`) : Uint8Array.of(0xff)
  const file = new File([bytes], `${title}.txt`)
  const contents = new Promise(resolve => file.finish = () => (resolve(bytes.buffer), pause()))
  return Object.assign(file, { title, puzzle, arrayBuffer: () => contents })
}

async function choose(files) {
  const input = document.querySelector(".import input[type=file]"), chosen = new DataTransfer()
  for (const file of files) chosen.items.add(file)
  input.files = chosen.files
  input.dispatchEvent(new Event("change", { bubbles: true }))
  await pause()
  return files
}

const hundred = () => Array.from({ length: 100 }, (_, at) => slowFile(`Day ${100 - at}`, longWayRound))

async function addWaitsForAllOfThem() {
  const files = await choose(hundred()), height = () => document.querySelector(".import").offsetHeight
  const whileReading = height()
  for (const file of files) {
    expect(`before ${file.name}, [reading, disabled]`, [isReading(), addButton().disabled], [true, true])
    await file.finish()
  }

  expect("reading at the end", isReading(), false)
  expect("the dialog's height at the end", height(), whileReading)
  await press("Add 100 puzzles")
  expect("the puzzles", titles(), files.map(file => file.title))
}

async function cancelDropsThemAll() {
  const files = await choose(hundred())
  for (const file of files.slice(0, 32)) await file.finish()
  await press("Cancel")
  await press("Paste or open many")
  await (await choose([slowFile("Farm", farm)]))[0].finish()
  const offer = () => [addButton().textContent, addButton().disabled]
  expect("at once", offer(), ["Add 1 puzzle", false])
  for (const file of files) await file.finish()
  await pause(60_000)
  expect("a minute later", offer(), ["Add 1 puzzle", false])
}

// Takes steps at random, beside a plain list of the files that were chosen since Add or Cancel.
async function agreesWithAList() {
  let seed = 1, chosen = [], book = [], unread = [], count = 0
  const below = limit => (seed = seed * 48271 % 2147483647) % limit
  const isWaiting = () => chosen.some(file => unread.includes(file))
  const puzzles = () => chosen.filter(file => file.puzzle).map(file => file.title)
  const steps = {
    async choose() {
      const files = Array.from({ length: 1 + below(3) }, () => slowFile(`F${count++}`, below(4) ? farm : null))
      // A file that isn't text is named until she starts on some others.
      if (!isWaiting()) chosen = chosen.filter(file => file.puzzle)
      chosen.push(...files)
      unread.push(...await choose(files))
    },
    async finishOne() { await unread.splice(below(unread.length || 1), 1)[0]?.finish() },
    async finishAll() { for (const file of unread.splice(0)) await file.finish() },
    async leaveAndReturn() {
      document.querySelector(".import").requestClose()
      await pause()
      for (const label of below(2) ? ["Book", "Puzzles"] : []) await press(label)
      await steps.finishOne()
      await press("Paste or open many")
    },
    async cancel() {
      chosen = []
      for (const label of ["Cancel", "Paste or open many"]) await press(label)
    },
    async add() {
      await press(addButton().textContent)
      if (isWaiting() || !puzzles().length) return
      book.push(...puzzles())
      chosen = []
      await press("Paste or open many")
    },
  }

  const names = [...Object.keys(steps), "choose", "finishOne"], taken = []
  while (taken.length < 400) {
    taken.push(names[below(names.length)])
    await steps[taken.at(-1)]()
    const after = `after ${taken.slice(-5).join(", ")}`
    expect(`${after}, the book`, titles(), book)
    expect(`${after}, reading`, isReading(), isWaiting())
    if (isWaiting()) continue
    expect(`${after}, the button`, addButton().textContent.split(" ")[1], `${puzzles().length}`)
    const refused = all(".import .danger").map(refusal => refusal.textContent.split(" ")[0])
    expect(`${after}, the refusals`, refused, chosen.filter(file => !file.puzzle).map(file => file.name))
  }

  expect("whether much was added", book.length > 10, true)
}

// Starts with no puzzles and the dialog open, and leaves the outcome in the page's title.
async function run(check) {
  try {
    await pause(1000)
    for (const label of ["Puzzles", "Remove all", "Remove 5 puzzles", "Paste or open many"]) await press(label)
    await check()
    document.title = "passed"
  } catch (error) {
    document.title = error.message
  }
}
