# Reads the page's text as it's drawn: by where each character is, from the screen's left to its right.
import unicodedata

# Gives each block's characters, as they're written and as they're drawn, with each block on one line.
# A select's options can't be measured, so a stand-in is.
READ_BLOCKS = """(selector => {
  const standIns = [...document.querySelectorAll('option')].map(option => {
    const standIn = Object.assign(document.createElement('div'), {textContent: option.text});
    standIn.style.direction = getComputedStyle(option).direction;
    option.closest('label').append(standIn);
    return standIn;
  });
  const blocks = new Map(), walker = document.createTreeWalker(document.body, NodeFilter.SHOW_TEXT);
  for (let node; node = walker.nextNode(); ) {
    let block = node.parentElement;
    if (!block.closest(selector)) continue;
    while (['inline', 'contents'].includes(getComputedStyle(block).display)) block = block.parentElement;
    if (block.getBoundingClientRect().width > 1) blocks.set(block, [...blocks.get(block) ?? [], node]);
  }
  const elements = [...blocks.values()].flat().map(node => node.parentElement).concat([...blocks.keys()]);
  for (const element of elements) element.style.whiteSpace = 'nowrap';
  const found = [...blocks.values()].map(nodes => {
    const placed = [], range = new Range();
    for (const node of nodes) for (const {0: character, index} of node.data.matchAll(/[^\\s\\p{Cf}]/gu)) {
      range.setStart(node, index);
      range.setEnd(node, index + character.length);
      const box = range.getBoundingClientRect();
      placed.push({character, x: box.x + box.width / 2});
    }
    const joined = () => placed.map(it => it.character).join('');
    const written = joined();
    placed.sort((a, b) => a.x - b.x);
    return [written, joined()];
  });
  for (const element of elements) element.style.whiteSpace = '';
  for (const standIn of standIns) standIn.remove();
  return found;
})"""


def visible(text):
    return "".join(c for c in text if not c.isspace() and unicodedata.category(c) != "Cf")


# How each block that has one of these texts is drawn, without its spaces.
def drawn_blocks(tab, texts, selector="body"):
    blocks = tab.run(f"{READ_BLOCKS}('{selector}')")
    return [drawn for written, drawn in blocks if any(visible(text) in written for text in texts)]


# Persian letters, from the left to the right.
def leftward(letters):
    return letters[::-1]
