// What a reader does with the mouse. A gesture's `begin` gets a freshly loaded tab ready, and
// returns the points to move through.

const middleOf = box => ({ x: box.x + box.width / 2, y: box.y + box.height / 2 });

// A map is named by its section's id.
async function showMap(tab, { id, hasGuess, isEditing }) {
  if (hasGuess) await tab.click(`#${id} .skip`);
  if (isEditing) await tab.click(`#${id} [role=switch]`);
  await tab.scrollTo(`#${id} .sheet`);
}

// Picks a piece up. Its path goes to and fro across the map, 8 pixels a move.
async function pickUp(tab, map, name, moves) {
  const piece = `#${map.id} [aria-label='Move ${name}']`;
  const [sheet] = await tab.boxes(`#${map.id} .sheet`);
  const start = middleOf((await tab.boxes(piece))[0]);
  await tab.moveMouse(start);
  await tab.pressMouse(start);

  // A drag that missed its piece would cost nothing, and pass every check.
  await tab.moveMouse({ ...start, x: start.x + 8 });
  await tab.nextFrame();
  if (middleOf((await tab.boxes(piece))[0]).x <= start.x) throw new Error(`${piece} didn't move`);

  let x = start.x + 8, step = 8;
  return Array.from({ length: moves }, () => {
    if (x + step < sheet.left || x + step > sheet.right) step = -step;
    return { x: x += step, y: start.y };
  });
}

function drag(map, name, { moves, earlierDrags = 0 }) {
  return {
    title: `Drag ${name} on ${map.title}${earlierDrags ? `, after ${earlierDrags} drags` : ""}`,
    async begin(tab) {
      await showMap(tab, map);
      for (let i = 0; i < earlierDrags; i++) {
        const path = await pickUp(tab, map, name, moves);
        for (const point of [...path, path[0]]) await tab.moveMouse(point);
        await tab.releaseMouse(path[0]);
      }

      return pickUp(tab, map, name, moves);
    },
  };
}

// Goes round all the members twice.
function pointing(map) {
  return {
    title: `Point at members on ${map.title}`,
    async begin(tab) {
      await showMap(tab, map);
      const dots = (await tab.boxes(`#${map.id} .member`)).map(middleOf);
      return [...dots, ...dots];
    },
  };
}

const methods = ["plurality", "runoff", "points", "approval", "head_to_head"];
const earlierMaps = [
  { id: "top", title: "the first screen" },
  ...methods.map(id => ({ id, title: `the ${id} map`, hasGuess: true })),
];

const lastMap = { id: "all", title: "the last map" };
const editedMap = { id: "all", title: "the last map with its switch on", isEditing: true };

export const drags = [
  ...earlierMaps.map(map => drag(map, "Cleo", { moves: 100 })),
  drag(lastMap, "Cleo", { moves: 200 }),
  drag(lastMap, "Cleo", { moves: 200, earlierDrags: 2 }),
  drag(editedMap, "Cleo", { moves: 100 }),
  drag(editedMap, "Farid", { moves: 100 }),
];

export const pointings = [...earlierMaps, lastMap, editedMap].map(pointing);
