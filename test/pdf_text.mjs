// Reads the text of a PDF that Chromium wrote. It knows no more of the format than that needs.
import zlib from "node:zlib";

// A text for each sheet, with its characters in the order that they're drawn.
export function sheetTexts(bytes) {
  const pdf = bytes.toString("latin1");
  const found = [...pdf.matchAll(/^(\d+) 0 obj\n(.*?)\nendobj$/gms)];
  const objects = new Map(found.map(([, id, body]) => [id, body]));
  const linked = (body, key) => objects.get(body.match(`/${key} (\\d+) 0 R`)[1]);
  const sheets = [...objects.values()].filter(body => body.startsWith("<</Type /Page\n"));
  return sheets.map(sheet => {
    let text = "", characters;
    const drawing = streamOf(linked(sheet, "Contents"));
    for (const [, font, glyphs] of drawing.matchAll(/\/(F\d+) [\d.]+ Tf|<(\w+)> Tj/g)) {
      if (font) characters = charactersOf(streamOf(linked(linked(sheet, font), "ToUnicode")));
      else text += glyphs.match(/..../g).map(glyph => characters.get(hex(glyph))).join("");
    }
    return text;
  });
}

const hex = digits => parseInt(digits, 16);

function streamOf(body) {
  const data = body.slice(body.indexOf("stream\n") + "stream\n".length);
  return zlib.inflateSync(Buffer.from(data, "latin1")).toString("latin1");
}

// A line of a font's table gives the character for one glyph, or for the first of a range.
function charactersOf(table) {
  const characters = new Map();
  const lines = table.split("endcodespacerange")[1].matchAll(/^<(\w+)>(?: <(\w+)>)? <(\w+)>$/gm);
  for (const [, first, last = first, code] of lines) {
    for (let glyph = hex(first); glyph <= hex(last); glyph++) {
      characters.set(glyph, String.fromCharCode(hex(code) + glyph - hex(first)));
    }
  }
  return characters;
}
