// Windows that are wide in pixels, but that a large font leaves short of room.
export const smallLaptopsWithLargeFonts = [
  { font: 20, width: 1366, height: 650 },
  { font: 20, width: 1280, height: 600 },
  { font: 20, width: 1024, height: 768 },
  { font: 24, width: 1280, height: 720 },
];
