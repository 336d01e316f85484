#!/usr/bin/env node
// Reads the built page back from its pixels, in the light and dark high-contrast themes. Page tests
// can't turn on forced colors, so this drives Chromium itself.
import assert from 'node:assert/strict'
import { spawn } from 'node:child_process'
import { once } from 'node:events'
import { mkdtempSync, readFileSync, existsSync, rmSync } from 'node:fs'
import { createServer } from 'node:http'
import { tmpdir } from 'node:os'
import { extname, join } from 'node:path'
import { setTimeout as sleep } from 'node:timers/promises'

const types = { '.html': 'text/html', '.js': 'text/javascript', '.svg': 'image/svg+xml' }
const server = createServer((request, reply) => {
  const file = join(process.env.SITE, request.url == '/' ? 'index.html' : request.url)
  if (!existsSync(file)) return reply.writeHead(404).end()
  reply.writeHead(200, { 'content-type': types[extname(file)] ?? 'text/plain' }).end(readFileSync(file))
}).listen(0, '127.0.0.1')

// It opens only this page, and its sandbox can't start as root or in most containers.
const profile = mkdtempSync(join(tmpdir(), 'forced-colors-'))
const chromium = spawn(
  process.env.CHROME_PATH ?? process.env.CHROME ?? 'chromium',
  ['--headless', '--no-sandbox', '--remote-debugging-pipe', `--user-data-dir=${profile}`],
  { stdio: ['ignore', 'ignore', 'ignore', 'pipe', 'pipe'], timeout: 300_000 },
)

// Chromium's protocol is JSON, with a zero byte after each message.
const replies = []
let received = '', sessionId
chromium.stdio[4].setEncoding('utf8').on('data', text => {
  const messages = (received + text).split('\0')
  received = messages.pop()
  for (const message of messages.map(text => JSON.parse(text))) replies[message.id]?.(message)
})
chromium.on('exit', () => server.close())

async function send(method, params) {
  const reply = await new Promise(resolve => {
    const id = replies.push(resolve) - 1
    chromium.stdio[3].write(JSON.stringify({ id, method, params, sessionId }) + '\0')
  })
  assert.ifError(reply.error ?? reply.result.exceptionDetails)
  return reply.result
}

async function inPage(code, ...values) {
  const expression = `(${code})(...${JSON.stringify(values)})`
  return (await send('Runtime.evaluate', { expression, awaitPromise: true, returnByValue: true })).result.value
}

async function waitFor(selector) {
  while (!await inPage(selector => !!document.querySelector(selector), selector)) await sleep(50)
}

async function click(selector) {
  await waitFor(selector)
  await inPage(selector => document.querySelector(selector).click(), selector)
}

// Runs in the page. For each match, it gives the contrast of each of its texts with what's behind
// it, and how many of the pixels across its left edge stand out from the page.
async function measure(selector, png) {
  const picture = await createImageBitmap(new Blob([Uint8Array.from(atob(png), c => c.charCodeAt(0))]))
  const pen = new OffscreenCanvas(picture.width, picture.height).getContext('2d')
  pen.drawImage(picture, 0, 0)

  const linear = value => value <= 10 ? value / 3294 : ((value / 255 + 0.055) / 1.055) ** 2.4
  const lights = (x, y, width, height) => {
    const { data } = pen.getImageData(...[x, y, width, height].map(n => Math.round(n * devicePixelRatio)))
    return Array.from({ length: data.length / 4 }, (_, i) =>
      0.2126 * linear(data[4 * i]) + 0.7152 * linear(data[4 * i + 1]) + 0.0722 * linear(data[4 * i + 2]))
  }
  const contrast = (a, b) => (Math.max(a, b) + 0.05) / (Math.min(a, b) + 0.05)

  return [...document.querySelectorAll(selector)].map(element => {
    const texts = {}, walker = document.createTreeWalker(element, NodeFilter.SHOW_TEXT), range = new Range()
    while (walker.nextNode()) {
      range.selectNode(walker.currentNode)
      const box = range.getBoundingClientRect()
      if (box.width == 0 || !walker.currentNode.data.trim()) continue
      const sorted = lights(box.x, box.y + 2, box.width, box.height - 4).sort((a, b) => a - b)
      texts[walker.currentNode.data] = contrast(sorted[0], sorted.at(-1))
    }

    const box = element.getBoundingClientRect(), [page] = lights(0, 0, 1, 1)
    const edge = lights(box.x, box.y + box.height / 2, 10, 0.5).filter(light => contrast(light, page) >= 3)
    return { texts, edge: edge.length }
  })
}

async function look(selector) {
  await sleep(400)
  return inPage(measure, selector, (await send('Page.captureScreenshot')).data)
}

// Every word on the screen can be read, apart from those in pictures and on disabled buttons.
async function expectReadable(theme, screen = '.app') {
  const found = await look(`${screen} :is(button:enabled, h1, h2, h3, p, li, dt, label):not(:has(svg text))`)
  for (const [text, contrast] of found.flatMap(element => Object.entries(element.texts))) {
    assert(contrast >= 4.5, `${theme}: "${text}" has a contrast of ${contrast.toFixed(1)}`)
  }
}

// The chosen button is as easy to read as the others, and has a much thicker frame than any.
async function expectChosen(theme, index, ...words) {
  await expectReadable(theme)
  const others = await look('.choice'), [chosen] = others.splice(index, 1)
  const least = Math.min(...others.flatMap(other => Object.values(other.texts)))
  assert.deepEqual(Object.keys(chosen.texts), words)
  for (const [text, contrast] of Object.entries(chosen.texts)) {
    assert(contrast >= Math.max(7, 0.9 * least), `${theme}: "${text}" has a contrast of ${contrast.toFixed(1)}`)
  }
  assert(others.every(other => chosen.edge >= 3 * other.edge), `${theme}: "${words[0]}" doesn't stand out`)
}

const [rotate, rollOn] = ['#rotate', '#rotate + button']

try {
  const { targetId } = await send('Target.createTarget', { url: 'about:blank' })
  sessionId = (await send('Target.attachToTarget', { targetId, flatten: true })).sessionId
  await send('Emulation.setDeviceMetricsOverride', { width: 1280, height: 1400, deviceScaleFactor: 2, mobile: false })
  await send('Page.navigate', { url: `http://127.0.0.1:${server.address().port}/` })

  for (const theme of ['light', 'dark']) {
    // With less motion the demo keeps still, so its words are where the picture shows them.
    const media = { 'forced-colors': 'active', 'prefers-color-scheme': theme, 'prefers-reduced-motion': 'reduce' }
    const features = Object.entries(media).map(([name, value]) => ({ name, value }))
    await send('Emulation.setEmulatedMedia', { features })

    await click('[role=tab]:nth-of-type(2)')
    await click('#puzzle-1')
    await waitFor('.spotlight')
    for (const button of [rotate, rollOn, rollOn]) await click(button)
    await expectChosen(theme, 0, '1. The lean', '★ Par')

    await click('[role=tab]:nth-of-type(1)')
    await click('#mixed')
    await expectChosen(theme, 0, 'Mixed', 'Numbers in any order.')
    await click('#zigzag')
    await expectChosen(theme, 2, 'Zigzag', 'Low, high, low, high. All kinks.')
    await click('#own')
    await expectChosen(theme, 3, 'Your numbers', 'Type an exercise, and work through it.')

    await click('#climbing')
    await click('#start')
    while (await inPage(() => !document.querySelector('#rotate').disabled)) await click(rollOn)
    await waitFor('.results')
    await expectReadable(theme, '.results')
    await click('.results .ghost')
    await expectChosen(theme, 1, 'Climbing', 'Best 6', 'Always larger, so the tree leans right.')

    // The pointer is usually still on the button that has just been chosen.
    const { x, y } = await inPage(() => document.querySelector('#climbing').getBoundingClientRect().toJSON())
    await send('Input.dispatchMouseEvent', { type: 'mouseMoved', x: x + 20, y: y + 20 })
    await expectReadable(theme)

    await click('[aria-label="How to play"]')
    await expectReadable(theme, '.help')
    await click('.help .primary')
  }
} finally {
  chromium.kill()
  await once(chromium, 'close')
  rmSync(profile, { recursive: true, force: true, maxRetries: 10 })
}
