<svg xmlns="http://www.w3.org/2000/svg" width="600mm" height="750mm" viewBox="0 0 6000 7500">
<path fill="none" stroke="#17141c" stroke-width="24" stroke-linecap="round" stroke-linejoin="round" d="m3070,900 -35,10 -38,4 -15,17 13,25 28,19 34,22 24,-1 15,-25 8,-25 4,-28 21,-3 26,5 23,0 26,-10 23,-13 14,-18 4,-30 -3,-30 9,-15 31,8 32,11 34,9 33,8 31,14 30,8 17,-11 4,-25 -1,-31 1,-32 -1,-34 -15,-6 -21,17 -14,32 -13,29 -24,-7 -28,-7 -28,-8 -32,-10 -31,-8 -29,-9 -24,-3 -14,15 5,41 6,37 -6,24 -21,10 -28,-3 -35,-4 -30,-4 -29,-8 4,-23 29,-7 35,-2 27,-5 3,-18 -1,-26 -4,-29 -28,-18 -26,-20 -24,-31 17,-9 28,6 37,21 27,15 20,-4 26,1 28,5 27,7 27,8 28,11 26,7 21,-14 17,-36 8,-31 12,-3 33,13 23,11 30,24 17,-13 11,-32 12,-25 15,-26 -21,-14 -31,15 -11,22 -17,4 -27,-10 -37,-11 -19,-17 -16,-17 -25,-12 -12,17 8,29 15,35 -6,24 -21,10 -31,-4 -42,-15 -35,-8 -38,-8 -2,-23 25,-13 24,-3 36,9 30,-5 -7,-32 -12,-44 -4,-31 -2,-22 -2,-17 -5,-18 -12,-15 -21,-7 -25,-6 -23,-2 -23,0 -24,1 -23,5 -21,8 -16,11 -18,20 -12,22 -11,20 -21,31 1,32 32,-2 32,-2 24,-5 25,-20 23,-2 23,-2 36,24 -18,12 -24,9 -29,22 -14,24 -35,-7 -42,-9 -33,1 1,32 -3,31 -6,31 31,22 26,23 6,26 -40,-4 -32,-13 -30,-9 -31,-14 0,-14 25,-23 7,-32 6,-35 -8,-10 -33,5 -32,1 -33,1 -21,-25 33,-16 26,-5 22,-5 35,-7 -3,-26 -30,-13 -37,0 -41,12 -29,8 -25,6 -7,24 -3,25 3,30 5,37 1,31 20,0 38,-22 39,-8 11,11 -26,32 -31,20 -27,29 -26,26 -23,10 -21,-25 -14,-39 8,-27 5,-22 0,-21 -8,-20 -16,-18 -14,-13 28,-25 13,-34 -1,-36 -38,-6 -17,3 -11,20 -10,22 -22,8 -38,6 -6,21 10,20 15,12 18,8 24,8 17,16 10,17 -3,22 -13,23 -19,28 -9,24 22,19 29,9 18,15 -4,22 -32,25 -39,18 -23,-8 -7,-24 1,-24 -5,-26 -11,-29 -19,-3 -17,23 -1,23 2,25 4,24 8,22 13,25 21,25 23,23 28,-9 34,-26 26,-25 19,-22 18,-19 32,-11 31,-21 20,-23 16,-23 14,-18 20,-1 25,21 23,9 24,6 29,14 -5,20 -37,20 -15,35 -17,32 -15,5 -12,-30 -6,-30 -26,-8 -15,21 -27,30 -36,15 -23,16 1,15 28,11 28,-4 31,-15 22,13 -13,38 -18,35 14,22 32,6 18,11 -1,26 -18,25 -18,24 -25,-5 -19,-31 -19,-36 -18,-40 -15,-27 -24,-12 -23,-17 -18,5 -13,30 -18,30 -20,5 -22,-21 -25,-18 -26,-23 -22,-25 -15,-29 -12,-27 -13,-23 -19,-22 -17,-18 11,-29 21,-37 14,-36 12,-31 19,-8 34,11 37,6 6,-17 -14,-22 -21,-11 -24,-10 -39,-6 -10,-20 13,-25 10,-25 -4,-37 -30,-1 -20,36 -12,30 -15,15 -30,-9 -32,-24 -25,2 1,39 13,36 13,37 26,-6 29,-23 28,-13 8,17 -12,31 -12,25 -11,29 -28,3 -32,-10 -18,10 -7,25 13,21 19,15 16,18 18,33 24,28 21,25 2,22 -26,16 -34,9 -41,4 -36,-1 -12,-19 19,-34 23,-33 -4,-21 -25,-10 -25,5 -26,13 -29,10 -22,13 -5,24 15,29 13,33 6,32 16,12 32,-1 35,2 37,0 35,-1 38,-9 34,-13 25,10 15,27 21,25 26,-8 18,6 11,30 11,29 21,16 24,-7 8,-26 5,-32 21,-25 20,17 17,26 23,24 5,23 -32,22 -32,24 8,14 27,11 18,4 24,11 19,-10 4,-34 16,-7 37,12 31,11 30,-16 1,-24 2,-23 8,-26 10,-28 11,-28 -15,-22 -25,-26 -15,-34 18,-10 30,18 22,17 28,19 32,20 5,26 -7,18 -26,9 -19,27 -8,32 -4,32 33,8 14,-22 12,-22 20,-20 19,6 2,37 0,33 22,13 33,8 34,9 12,-18 -3,-25 -27,-17 -28,-20 4,-18 25,-12 29,-4 30,-8 30,-10 15,-12 2,-29 -11,-29 5,-11 32,-6 27,-32 19,-33 6,-34 -30,0 -19,28 -21,23 -30,11 -34,4 -23,9 10,33 14,33 -13,16 -32,5 -42,10 -32,-2 -2,-28 6,-30 16,-33 23,-28 24,-14 30,-8 30,-12 28,-19 21,-26 19,-25 33,2 31,4 29,10 29,8 6,17 -8,25 -13,30 -20,37 -21,31 -17,17 -21,15 -10,26 13,25 29,22 22,19 22,11 28,-1 32,-3 33,-5 33,-3 34,-2 35,1 35,2 9,17 5,27 12,22 19,7 17,-22 6,-25 -12,-31 -5,-35 10,-30 4,-27 1,-38 1,-37 -11,-28 -25,-20 -32,4 -35,6 -35,0 -39,-8 -19,8 -9,23 -12,30 -16,38 -1,32 35,-1 26,-2 23,-2 41,-2 -6,-24 -19,-15 -22,-16 34,-18 36,-5 25,-1 15,18 3,31 -1,35 -8,32 -11,14 -32,-3 -33,-1 -34,0 -34,3 -38,6 -37,6 -23,-6 -19,-15 5,-29 14,-19 12,-20 17,-33 14,-31 12,-30 12,-35 7,-25 14,-6 24,13 21,10 21,8 26,4 37,-16 32,-16 22,2 18,21 20,21 17,20 16,17 3,20 -10,27 1,28 2,21 3,25 5,39 5,23 6,28 -7,30 -23,27 -17,22 2,17 22,16 18,16 18,12 32,-11 24,-9 28,-8 -2,35 -19,16 -28,11 -9,20 4,29 7,29 12,25 11,23 10,27 -24,10 -18,-19 -26,-27 -9,14 9,45 -11,16 -29,-3 -29,0 -1,20 20,24 22,23 20,7 22,-23 34,-10 1,26 -9,24 -3,17 22,24 33,24 31,22 29,21 25,20 26,8 33,0 34,3 23,13 12,27 20,21 21,22 21,21 23,20 7,21 -3,29 -6,31 -7,29 -7,27 -22,4 -37,-8 -32,0 -25,4 -24,-4 -36,-10 -18,-23 -1,-30 15,-26 25,-22 29,-26 19,3 -11,39 -23,32 7,17 35,4 31,0 23,-3 18,-20 3,-29 -13,-26 -27,-28 -19,-21 -18,-17 -28,-23 -30,-9 -15,22 0,27 -1,23 -17,17 -23,-1 -29,-19 -20,-12 -15,-16 28,-19 40,-12 4,-15 -25,-20 -24,-17 -25,-15 -31,-13 -31,-17 -12,-30 -17,-25 -20,-10 -23,-4 -21,-9 -17,-12 -12,-21 -10,-20 -19,-7 -32,1 -37,1 -15,18 2,29 7,27 11,27 -3,26 -38,4 -37,5 -31,6 -31,7 -31,6 -27,5 -26,5 -23,6 -21,5 -24,4 -30,7 -27,7 -22,13 -24,18 -26,19 -23,3 -21,-17 -25,-13 -28,-13 -32,-14 -19,2 -12,26 -22,25 -23,-11 2,-34 12,-41 -24,-7 -27,17 -18,22 -20,22 -21,-5 -19,-27 -20,-30 -17,-4 -11,33 -3,30 -3,32 9,14 29,7 40,-3 27,-2 23,17 -21,27 -13,16 -6,25 6,23 26,4 25,-18 16,-27 14,-26 15,-18 28,20 14,21 14,19 21,1 4,-46 -6,-43 15,1 31,20 21,19 21,18 25,5 26,-9 21,-30 20,-27 21,-15 21,8 20,23 21,1 21,-26 19,-27 21,-8 23,-4 28,-2 33,-7 35,-8 37,-6 43,-3 24,0 24,0 26,-12 7,-16 -21,-27 -13,-34 16,-22 31,25 26,19 34,16 22,20 -15,19 -38,5 -19,17 12,25 23,23 23,15 16,-11 12,-40 34,-11 30,14 6,31 -15,17 -16,17 -6,24 15,13 25,5 19,13 22,15 21,13 5,19 0,28 -1,31 -3,39 26,13 29,-5 22,3 7,19 -3,29 -2,35 6,38 4,33 17,24 33,16 40,13 40,6 24,15 14,23 8,26 3,34 -19,26 -23,15 -26,9 -30,-5 -30,-18 -21,-12 -40,-8 -35,-9 -31,-14 -25,-19 -25,-28 -19,-34 -6,-40 3,-34 2,-28 -4,-27 -2,-24 0,-29 6,-38 7,-23 6,-27 5,-31 -8,-19 -19,-13 -17,-13 -24,6 5,32 9,23 -11,29 -28,19 -19,13 -36,-1 -25,-25 5,-41 21,-22 35,-19 16,-34 -7,-25 -41,-10 -23,-18 -22,-19 -20,-19 -19,-17 -26,1 -29,0 -31,3 -35,6 -32,6 -19,19 15,28 30,27 33,23 36,19 0,-33 -15,-36 7,-20 28,1 31,8 34,29 29,28 -4,21 -18,17 -17,18 -29,34 -33,-1 -37,-10 -38,-11 -30,-20 -27,-30 -20,-35 -12,-31 -11,-28 -17,-2 -18,23 -11,31 -12,43 -12,37 -6,15 -18,31 -14,18 -16,13 -16,11 -19,8 -18,5 -17,5 -20,5 -33,8 -19,2 -35,3 -19,1 -19,2 -34,7 -33,2 -18,3 -19,1 -19,6 -21,4 -23,6 -23,6 -24,4 -23,3 -23,2 -23,1 -23,2 -22,5 -21,7 -23,6 -20,9 -23,8 -20,12 -20,12 -22,9 -19,8 -21,7 -20,6 -19,3 -20,3 -20,1 -21,1 -20,-3 -21,-2 -20,-6 -19,-9 -17,-10 -19,-11 -18,-13 -19,-14 -19,-15 -16,-21 -12,-40 -10,-40 -2,-41 -10,-19 -22,-1 -19,7 -14,12 -10,28 -18,39 -22,23 -22,-2 -6,-36 6,-27 9,-24 2,-24 -11,-23 -19,-28 -21,-29 -19,-26 -20,-27 -23,-31 -24,-35 -12,-35 -19,-9 -28,12 -25,3 -29,-2 -15,-23 9,-25 32,-6 28,-3 16,-13 -8,-28 -16,-27 -13,-28 -14,-38 -23,-7 -21,21 -17,27 -21,21 -25,-3 -30,-8 -31,-15 -1,-19 21,-23 24,-14 19,-14 17,-18 14,-17 11,-20 6,-24 5,-24 6,-23 10,-22 11,-23 6,-24 1,-25 0,-24 10,-30 18,-3 20,26 15,22 6,21 2,23 -2,24 -4,23 -6,25 -8,24 -8,27 7,20 31,1 30,3 5,23 0,26 4,24 1,27 3,28 6,31 3,41 18,33 23,-11 15,-40 1,-31 -5,-33 16,-21 36,-4 31,-16 1,-23 -24,-10 -34,-8 -6,-19 17,-24 35,-19 25,-20 29,-24 40,-19 19,15 -2,21 -15,24 -16,18 -11,22 11,21 25,8 24,-2 26,-4 28,-11 42,-6 1,25 -15,32 -15,17 -17,20 -18,20 -22,-3 -22,-17 -24,-7 -23,6 -19,22 -20,22 -17,23 -9,23 1,19 7,17 17,13 22,9 18,-11 5,-25 11,-22 22,-10 33,15 25,11 27,24 32,22 33,5 19,-16 7,-28 3,-26 5,-26 -1,-24 -18,-14 -11,-9 17,-35 11,-34 20,-37 32,-26 30,-1 26,5 14,15 -14,28 2,15 29,19 35,13 33,3 16,-27 9,-39 -3,-31 -16,-16 -25,-9 -27,-12 -32,-12 -35,-11 -33,-11 -26,-12 -25,-22 -25,-4 -16,35 -13,38 -20,9 -28,-13 -10,-30 6,-31 -8,-23 -28,6 -25,4 -13,-15 17,-33 20,-18 23,-10 23,-7 23,-7 20,-1 20,7 22,14 24,14 23,13 23,14 28,13 30,15 30,14 27,10 25,12 25,12 23,13 18,17 13,24 4,26 -3,28 -7,26 -4,41 21,-8 25,-21 17,-22 12,-25 12,-32 15,-31 -1,-22 -22,-17 -25,-9 -27,-13 -21,-10 -21,-13 -22,-12 -23,-11 -23,-11 -24,-14 -25,-15 -23,-13 -21,-11 -22,-12 -23,-15 -24,-14 -24,-7 -27,-6 -33,-5 -32,-4 -28,-3 -29,-4 -28,-3 -24,5 -23,13 -14,26 -8,34 -10,23 -19,18 -18,19 -17,17 -18,17 -23,16 -25,12 -24,-5 -1,-30 16,-40 11,-31 10,-31 -8,-27 -21,-12 -21,0 -22,11 -22,-1 -22,-18 -3,-22 17,-22 23,-16 22,-17 26,-4 22,11 16,21 18,20 27,11 25,-14 -5,-30 -16,-26 -14,-25 -14,-29 -13,-32 -18,-21 -25,3 -25,10 -25,12 -25,15 -21,16 -17,20 -13,19 -16,22 -24,10 -21,-10 -9,-24 0,-24 11,-25 16,-20 19,-18 19,-17 22,-13 24,-11 26,-12 26,-10 29,-7 36,-3 35,0 29,5 19,14 7,22 2,25 3,26 0,24 3,24 12,17 23,12 27,10 24,4 22,3 22,3 27,3 31,3 35,4 35,8 35,12 31,3 21,-8 19,6 14,23 17,20 22,15 23,17 23,16 23,14 22,13 24,12 22,12 23,9 24,11 27,12 27,17 23,27 23,33 23,14 22,-3 21,-20 22,-4 26,9 26,15 22,27 -22,24 -44,8 -44,-7 -35,-5 -28,-8 -16,12 -14,18 0,22 21,10 29,2 34,3 37,3 35,0 40,4 35,-1 26,-9 11,-14 -5,-22 -11,-25 -4,-30 1,-27 3,-23 -3,-17 -39,-1 -40,-4 -20,-15 -5,-29 7,-24 28,-11 41,1 39,6 28,6 11,14 -7,26 0,26 3,28 0,25 4,28 7,27 13,34 18,-10 7,-38 -1,-28 0,-28 -4,-27 1,-27 19,-6 28,17 26,7 20,-20 16,-32 21,-7 32,17 34,13 28,10 25,5 24,-2 24,-8 25,-7 28,-1 27,13 9,28 7,31 20,20 28,-22 26,-33 -17,-28 -29,-21 -23,-19 -22,-19 -23,-4 -27,8 -26,7 -33,6 -5,-28 29,-28 36,-12 31,-8 23,7 25,22 29,25 31,23 32,22 30,22 1,30 -27,25 -24,29 -18,32 -22,18 -29,1 -33,-12 -20,-38 -16,-37 -21,-8 -23,4 -22,3 -22,1 -22,0 -21,-4 -21,-7 -23,-4 -27,2 -32,13 -32,14 -21,13 -2,36 -5,36 0,40 4,32 -15,11 -38,-5 -42,-16 -15,4 -20,15 -15,7 -21,2 -24,1 -28,2 -32,5 -29,10 -27,13 -31,-11 -24,-20 -19,-15 -18,-7 -25,11 -21,15 -19,17 -17,18 -12,20 -12,22 -19,8 -22,-10 -24,-22 -27,-16 -24,-9 -24,-9 -23,-7 -22,-7 -23,-14 -26,-9 -1,38 1,35 -5,34 -5,31 -7,29 5,29 22,-4 22,-22 11,-26 3,-25 8,-27 19,-5 29,17 35,22 34,18 31,15 9,24 -21,15 -34,0 -32,-5 -29,5 -24,18 -26,19 -28,17 -27,17 -28,9 -17,-12 3,-34 -15,-14 -34,5 -25,5 -23,-4 -20,-16 -22,-14 -21,9 -5,26 15,25 7,25 -8,18 -30,-3 -25,-16 -24,-19 -22,-22 -22,-19 -20,-17 -22,-17 -26,-5 -15,17 12,30 16,22 17,23 21,26 21,30 16,27 20,4 33,-8 37,-3 31,4 15,18 4,24 -5,19 0,20 20,19 30,17 36,13 24,5 29,4 29,0 29,-4 25,-10 23,-21 23,-28 23,-31 23,-19 27,-6 28,-1 31,-2 37,4 40,1 20,-21 5,-36 -11,-24 -37,-2 -42,16 -32,6 -29,1 -28,4 -26,5 -24,10 -27,15 -34,18 -35,16 -25,15 -20,11 -22,1 -26,1 -22,-8 -8,-29 -12,-31 -15,-36 10,-22 26,11 21,21 12,26 17,8 27,-11 33,-16 34,-17 33,-16 35,-16 38,-13 36,-3 33,3 29,2 20,-12 7,-13 -4,-37 0,-39 15,-39 19,-31 17,-23 18,-15 21,2 18,34 22,32 20,1 26,-23 33,-17 35,-10 28,-9 21,-4 24,1 23,0 21,1 25,-1 30,-4 30,-3 30,-4 31,-5 29,-7 28,-6 38,-10 10,-20 -42,-13 -30,-1 -24,-13 -2,-31 4,-36 14,-31 34,-11 33,-1 29,3 25,3 24,1 26,-1 27,12 24,25 -33,15 -29,-1 -28,-4 -27,-3 -27,-2 -33,9 -1,18 36,13 27,7 29,1 26,3 35,9 11,30 -8,31 -36,24 -34,9 -25,2 -28,3 -32,5 -30,5 -28,6 -25,5 -24,5 -24,5 -23,3 -23,2 -30,0 -29,0 -26,4 -23,2 9,24 31,13 24,12 22,14 28,-1 39,-16 35,-14 29,-8 28,-7 27,-6 28,-5 27,-5 25,-4 28,-5 30,-6 31,-9 33,-6 14,-19 1,-35 1,-39 -10,-44 17,-5 39,10 35,0 30,-1 21,-7 13,-32 14,-30 16,-18 18,-14 22,-15 19,-11 -4,-30 -4,-28 -20,-19 -28,-20 -29,-20 -25,-18 -22,-15 -19,-14 -12,-17 -9,-23 -18,-9 -33,2 -40,5 -38,4 -41,0 -22,5 -7,27 2,37 -9,29 -22,-1 -27,-12 -30,-13 -17,-18 -5,-21 0,-20 40,4 30,-7 -11,-32 -27,-28 -27,-15 -27,4 -19,13 -11,15 7,25 3,24 -1,22 6,23 3,28 -9,23 -32,-5 -40,-22 -29,-17 -28,-10 -29,-8 -26,-7 -26,0 -26,0 -28,-8 -45,9 -22,19 12,39 8,33 -2,27 -21,9 -23,-28 -12,-28 -11,-33 -25,-4 -34,0 -32,-7 -28,-13 -30,-15 -27,-19 -28,-22 -29,-22 -26,-24 -25,-26 -15,-17 -26,-7 -26,-2 -26,-4 -26,-5 -27,-3 -30,-2 -33,-3 -37,-3 -37,-6 -36,-8 -16,-15 -5,-26 -6,-26 -7,-26 -8,-26 -6,-30 -15,-18 -32,-14 -34,-18 -20,-23 -2,-21 16,-21 27,-8 35,15 32,24 24,1 26,-5 26,-8 25,-12 22,-18 10,-22 7,-24 9,-21 11,-19 -4,-21 -8,-19 -13,-20 -15,-23 -26,-15 -17,17 8,31 8,23 4,24 -4,25 -8,23 -16,18 -23,9 -25,1 -23,-10 -22,-11 -23,-11 -20,-13 -18,-17 -2,-27 28,-7 35,16 29,14 26,-2 11,-29 -9,-17 -19,-15 -21,-16 -20,-12 -20,-12 -29,-9 -22,1 -20,6 -17,13 -11,13 -4,24 3,29 7,26 8,20 10,21 -10,20 -20,1 -22,-13 -17,-15 -36,-16 -18,9 20,37 21,25 22,19 21,19 14,32 -13,11 -30,-6 -26,-15 -23,2 -17,22 -18,22 -26,15 -21,-8 0,-31 16,-22 15,-20 15,-21 -3,-25 -21,-13 -35,2 -22,20 -24,21 -15,26 0,24 17,19 6,21 1,28 -8,25 -25,15 -26,-2 -9,-35 -10,-33 -23,-13 -27,8 -25,26 5,31 15,22 13,22 12,26 10,21 7,22 6,19 5,20 7,20 12,18 14,19 11,20 4,24 0,22 2,22 4,22 -1,26 -15,11 -22,-5 -29,-10 -20,14 -9,27 18,21 26,19 -11,36 -25,34 -31,25 -18,-7 -8,-32 -6,-28 -7,-25 -7,-28 -5,-27 -4,-27 -7,-23 -9,-29 8,-22 25,-1 33,9 26,-13 5,-22 -14,-30 -21,-32 -15,-26 -7,-27 -3,-25 -1,-24 -6,-26 -21,-17 -22,6 -28,26 -24,26 -19,33 -23,25 -1,22 2,22 18,16 22,17 4,19 -5,23 1,24 5,23 3,24 -2,24 -10,24 -14,20 -16,20 -17,20 -25,14 -19,-5 -15,-15 3,-29 22,-29 12,-17 13,-20 0,-22 -19,-17 -24,-11 -24,-18 -18,-5 -18,8 -14,11 -13,14 -10,16 -11,20 -8,21 -4,24 -2,22 -1,21 2,20 7,21 8,17 15,15 30,15 37,13 39,8 29,6 4,25 -2,27 -3,26 -6,24 -5,23 -4,26 -4,26 -7,31 -9,32 -9,29 -8,30 -9,28 -10,27 -9,24 -21,17 -27,8 -33,-3 -28,-2 -16,-11 -6,-26 -1,-30 2,-23 5,-30 21,-12 24,33 19,32 20,-4 13,-33 5,-29 7,-29 7,-28 5,-25 8,-25 7,-26 4,-26 3,-34 -26,-2 -26,31 -10,35 -11,29 -6,43 -18,-2 -27,-18 -20,-13 -24,-8 -19,-1 -25,15 -10,18 -9,18 -8,23 -10,29 -3,27 8,27 19,31 32,31 7,21 -17,20 -2,26 19,10 29,-9 34,-6 34,3 11,13 -18,23 -31,24 -23,23 -4,22 16,25 12,28 11,29 12,30 10,30 12,31 17,32 24,35 25,31 -10,17 -37,16 -30,16 -25,13 -24,14 -27,17 -30,18 -31,5 -31,-3 -15,10 26,37 17,21 12,20 17,33 10,34 -6,32 -13,29 -18,30 -22,29 -10,26 10,27 27,32 22,31 23,28 9,16 -10,22 -10,22 -8,22 -17,33 -23,22 -28,15 -27,5 -12,-15 10,-23 17,-19 -14,-32 -12,-27 10,-20 27,4 26,3 13,-14 -14,-25 -17,-20 -18,-22 -18,-25 -19,-23 -13,-21 9,-21 23,-20 19,-21 16,-23 15,-24 8,-24 -7,-28 -14,-27 -19,-28 -26,24 4,41 -24,-2 -22,-14 -7,-30 -1,-45 -2,-24 -6,-24 7,-17 44,2 16,-25 -23,-26 -13,-18 26,-27 22,-32 2,-28 -23,-23 2,-16 29,-16 24,-8 22,-19 22,-24 13,13 8,36 13,40 8,32 -9,11 -37,-13 -32,6 -6,29 -10,38 5,31 21,5 18,-14 5,-25 11,-14 26,1 37,-1 28,-11 12,-17 -8,-26 -16,-29 -12,-28 -9,-27 -9,-28 -12,-29 -11,-31 -11,-23 -20,-7 -25,-1 -19,-13 2,-27 27,-6 25,-15 1,-16 -32,-10 -37,-9 -21,-8 -23,-10 -14,-7 -25,-6 -17,8 -14,15 -14,27 -5,18 -3,34 3,19 7,17 18,5 19,0 27,8 43,11 27,7 3,24 -31,17 -32,8 -40,8 -17,3 -31,14 -25,14 -16,9 -23,21 -12,14 -12,15 -16,31 -7,17 -8,18 -9,19 -8,18 -8,19 -5,19 -4,19 -2,20 0,21 2,20 5,19 7,18 9,19 12,18 16,17 23,16 31,12 35,8 41,1 42,-4 25,16 -19,25 -23,21 -22,17 -22,21 11,32 28,25 17,20 18,25 -15,16 -43,0 -18,20 29,28 19,22 10,21 -1,28 -14,35 -18,28 1,16 37,8 30,15 1,13 -27,15 -40,17 0,24 19,22 24,-2 19,-16 25,-11 16,18 13,25 11,28 10,31 8,31 9,34 1,30 -13,18 -25,8 -32,4 -36,3 -24,-16 -2,-27 16,-26 27,-8 39,11 3,-11 -11,-35 -5,-24 -7,-25 -13,-7 -25,14 -34,28 -27,15 -21,11 -22,16 -15,13 -15,15 -15,11 -24,16 -2,19 25,25 31,24 20,27 15,27 15,29 21,29 20,27 5,22 -5,21 -31,8 -25,5 -15,14 1,27 12,24 23,7 38,-15 27,3 0,36 -5,34 -4,24 -11,27 -8,20 -2,26 -11,19 -22,7 -24,7 -27,12 -14,-12 4,-36 20,-25 19,-20 16,-24 -13,-21 -31,-7 -23,-8 -19,-19 -16,-23 -12,-22 -7,-24 -3,-26 4,-27 6,-26 5,-28 0,-30 -8,-26 -11,-22 -21,-6 -24,28 -8,16 -13,26 -12,25 -8,21 -4,22 -4,24 1,23 1,26 4,24 10,25 7,24 9,19 30,10 13,18 7,23 1,24 -5,21 -23,15 -15,16 0,23 17,24 21,20 27,12 24,15 26,18 26,22 25,21 23,19 23,17 25,18 30,15 33,12 45,1 22,5 15,14 11,17 12,20 11,22 27,9 34,0 24,-14 0,-26 -19,-20 -29,-9 -24,-16 -20,-29 -18,-16 -24,-4 -24,-4 -33,-16 -35,-22 -32,-23 -34,-22 -33,-24 0,-24 26,-19 34,-7 25,-8 15,-21 6,-24 7,-22 16,-18 10,-20 11,-30 10,-40 6,-23 5,-29 1,-32 0,-26 -2,-26 -11,-30 -17,-35 -24,-37 -17,-28 -2,-22 33,-14 31,-7 24,-13 27,-21 30,-21 12,-21 -12,-27 -23,-35 -14,-28 -10,-29 -11,-28 -11,-28 -16,-30 -27,-34 4,-23 27,-16 27,-18 22,-19 11,-21 8,-22 7,-22 9,-20 9,-20 12,-16 17,-12 23,-12 22,-9 25,-10 26,-18 20,-29 8,-38 -10,-40 -26,-8 -32,3 -30,-14 16,-23 13,-16 19,-9 25,2 34,-3 31,-25 0,-41 -18,-32 -31,-17 -42,-13 -1,-19 33,-16 30,-12 19,-13 25,-16 8,-26 -33,-3 -18,5 -19,8 -17,10 -17,9 -20,10 -27,14 -26,13 -19,12 -6,19 6,21 10,18 16,14 40,-2 32,4 10,13 -29,22 -29,8 -21,15 -17,28 -18,31 -15,31 -6,29 1,24 19,6 33,-15 34,-9 12,10 -25,32 -23,24 -22,14 -22,8 -14,-9 -21,-31 -20,-35 -7,-34 14,-26 17,-26 15,-28 15,-25 16,-23 -5,-15 -21,-21 -16,-30 -19,-31 -3,-23 34,-18 31,-20 32,-18 33,-18 31,-15 26,-13 30,-14 44,-14 6,-18 -35,-22 -29,-21 -20,-27 -19,-31 -17,-34 -14,-35 -13,-30 -12,-32 -11,-30 -1,-25 15,-17 29,-5 38,-4 13,-17 -15,-30 -13,-28 14,-15 28,1 23,13 21,16 12,22 1,31 -6,36 -21,17 -35,0 -28,7 -16,17 6,23 32,5 40,-3 27,13 19,23 26,17 21,-8 -11,-42 -13,-34 2,-25 6,-24 4,-24 3,-25 6,-24 -8,-18 -21,-14 -20,-17 -23,-14 -19,-16 2,-26 12,-26 12,-25 20,-15 23,-9 17,-18 4,-26 -6,-38 -9,-41 -2,-36 2,-35 1,-35 0,-32 -1,-27 -1,-25 4,-26 16,-24 21,0 13,19 6,21 3,22 2,22 4,27 3,42 1,42 -1,36 3,34 3,31 2,28 -1,26 -7,24 -16,20 -24,11 -25,15 -1,22 11,20 16,17 29,3 17,-13 14,-21 12,-15 12,-15 14,-17 9,-17 5,-20 1,-20 -1,-21 -2,-22 -2,-21 -4,-24 9,-21 19,-8 25,8 20,17 5,27 2,29 2,30 11,20 31,14 39,2 29,-11 22,1 22,16 20,23 20,23 19,23 19,17 16,22 -8,18 -28,4 -24,-7 -22,-13 -19,-18 -13,-20 -17,-18 -20,-9 -19,11 -1,31 5,28 6,31 12,23 19,7 28,-2 25,10 17,14 38,-13 40,-17 13,13 -6,26 -13,31 -13,32 -16,22 -29,3 -32,-3 -10,-28 -3,-30 -17,-11 -22,5 -11,21 -5,24 -7,26 -20,20 -21,2 -5,-38 3,-24 0,-25 1,-25 -6,-24 -6,-22 -7,-22 -7,-24 -3,-24 2,-26 -1,-20 -18,-11 -25,8 -27,27 -30,29 -27,30 -28,30 -17,31 -9,32 -6,29 -1,29 5,34 23,12 14,-30 3,-23 5,-23 6,-22 8,-21 16,-21 23,-25 24,-21 19,1 10,34 9,36 -1,40 -9,30 -32,-3 -28,-13 -7,15 1,29 5,23 3,26 -8,23 -8,19 -17,10 -23,5 -28,3 -36,4 -38,-2 -28,-9 -22,-13 -27,-16 -26,11 14,29 14,19 13,19 19,11 25,9 31,16 23,14 26,16 39,20 24,11 23,6 24,-1 22,-7 24,-9 23,-8 23,-9 22,-8 23,-9 21,-9 23,-7 21,-7 20,-5 17,-5 19,-4 31,-10 31,-10 29,-8 32,-6 18,-2 19,-2 21,3 22,14 17,13 16,14 12,17 11,19 4,22 1,23 -3,23 -2,25 -2,26 0,26 4,26 5,26 6,25 8,24 8,23 9,23 11,21 9,19 -1,20 -8,17 -9,16 -8,20 1,23 1,26 13,39 1,29 -9,23 -28,-5 -25,-19 -20,-20 -10,-12 -11,-28 -15,-34 -21,1 -19,28 -21,7 -20,1 -22,-5 -29,-17 -28,12 -9,27 -28,19 -17,-37 -16,-40 -26,-37 -22,-13 -24,-6 -24,3 -18,16 1,43 8,41 -14,3 -30,-4 -32,-1 -27,0 -27,3 -31,2 -20,-5 -29,-12 -35,2 -1,26 0,28 4,27 28,12 36,-17 32,-21 21,-2 22,-1 29,1 28,1 32,3 34,6 12,-13 24,-32 25,-5 12,25 0,35 3,23 2,26 17,24 23,8 25,2 22,1 21,-1 19,-6 17,-18 6,-40 -6,-23 -1,-25 29,0 33,-4 23,10 23,28 26,28 17,24 25,10 35,2 28,2 9,-10 1,-30 5,-28 -2,-30 -3,-26 28,-1 28,7 30,4 16,19 -12,25 -24,25 -23,8 -5,19 2,28 30,16 31,0 8,-16 2,-24 8,-21 15,-27 15,-37 9,-1 21,33 20,9 26,-1 27,-3 32,3 29,28 24,38 16,17 21,11 22,5 21,0 32,0 35,14 32,17 16,24 6,25 -2,23 -8,20 -12,16 -18,16 -28,25 -23,6 -17,-17 2,-32 3,-29 1,-30 -14,-14 -18,-10 -16,-9 -18,-10 -28,-13 -18,-10 -16,-13 -17,-23 -27,-20 -32,-7 -33,-5 -27,-7 -16,8 -7,25 -1,27 14,38 17,0 16,-29 20,-16 21,4 16,11 -3,28 -5,25 9,27 32,-26 25,-11 23,13 24,14 22,20 4,22 -39,22 -21,24 -22,16 -17,10 -16,8 -32,5 -22,1 -26,0 -30,0 -29,-1 -26,1 -17,9 -15,16 -13,27 -11,29 -21,0 -21,-11 -14,-17 -9,-21 -15,-7 -21,2 -19,5 -25,-21 -10,-21 -14,-14 -22,-4 -22,3 -19,7 -14,20 -8,24 -19,16 -24,12 -25,1 -22,-15 -25,-31 -23,-9 -25,1 -23,6 -22,10 -21,10 -18,13 -14,16 -12,18 -7,21 -3,22 -4,34 11,37 14,35 -16,27 -5,14 35,24 22,20 15,16 24,25 24,3 23,-10 23,-15 38,-21 21,1 15,-7 -1,-29 1,-27 20,-5 37,23 15,34 -8,23 -32,12 -23,9 -24,10 -15,19 35,13 30,-9 31,-7 12,17 -7,43 13,33 22,-2 16,-38 18,-23 20,-11 24,-9 4,38 -2,43 28,0 26,-13 17,-21 5,-31 -27,-30 -29,-33 11,-29 14,-18 21,-7 21,16 -4,39 6,21 21,11 35,27 19,17 18,17 13,15 19,21 19,8 23,3 22,-2 21,-8 17,-11 21,-12 28,-15 33,-5 31,-15 -24,-26 -36,-3 -27,0 -16,-26 -13,-26 -25,-23 -21,-14 -23,-16 -32,-21 -18,-16 -8,-18 -21,-17 -30,20 -31,20 -32,-4 -32,-3 -22,10 -15,25 -14,29 -7,33 -7,17 -30,13 -33,-14 7,-25 5,-18 26,-32 20,-24 11,-17 5,-23 -14,-26 -25,-12 -31,3 -34,7 -33,13 -25,11 -27,9 -35,12 -33,3 -28,-11 -33,2 -13,-33 28,-11 30,2 35,1 23,0 25,-5 24,-11 27,-10 38,-10 30,-5 20,-8 22,-15 22,1 20,29 12,32 13,16 28,4 34,2 29,-16 12,-20 35,-13 30,-13 24,-7 28,4 27,8 43,9 33,4 28,3 25,4 24,4 24,3 24,1 27,-1 27,-2 29,-4 31,-6 31,-8 30,-11 30,-11 30,-12 32,-11 34,-11 35,-11 35,-12 35,-11 36,-11 28,16 0,39 3,45 5,35 3,28 5,26 3,28 -1,30 -7,27 -9,24 -6,24 -9,24 -9,25 -8,27 -10,32 -11,30 -28,27 -16,25 -15,27 -18,17 -18,20 -14,22 -17,21 -16,23 -17,26 -16,28 -11,29 -12,30 -8,31 -5,31 -5,32 0,33 0,33 -10,32 -2,27 2,25 6,24 7,21 9,19 9,17 20,18 15,9 19,10 30,17 31,18 4,22 -36,12 -40,-2 -25,-2 -40,-2 -46,-5 -33,-2 -27,-1 -25,1 -23,3 -23,7 -22,10 -20,12 -19,15 -14,17 -10,18 -6,19 -7,26 -5,24 -9,29 -3,28 14,27 27,23 36,5 22,3 25,16 14,24 22,19 25,10 36,-6 30,-23 21,-31 3,-32 -27,-13 -28,9 -15,32 -17,12 -23,-15 -27,-23 -35,-19 5,-23 38,-14 20,-13 26,-17 22,-9 23,-1 21,8 20,8 21,13 22,13 26,11 21,10 12,15 -16,24 -16,20 -18,18 -15,22 -15,23 -15,22 -14,22 -15,20 -21,10 -22,2 -22,-7 -28,-9 -37,-1 -12,22 4,19 26,5 20,5 23,7 28,12 24,-8 18,-11 16,-11 17,-6 16,-11 13,-14 12,-19 16,-23 17,-26 17,-25 16,-24 19,-21 25,-22 33,1 14,19 -21,18 -16,12 -15,17 -16,23 -16,29 -15,24 -14,16 -14,13 -14,15 -13,15 -12,15 -22,11 -23,15 -28,19 -2,31 44,-7 32,-15 20,2 14,26 7,32 9,28 18,13 27,4 27,5 31,6 7,17 -24,20 -34,3 -34,-1 -38,0 -21,-14 -7,-31 -15,-33 -29,4 -4,30 3,24 5,29 11,26 19,32 -23,8 -44,-1 -40,5 -37,17 -42,16 -1,25 20,13 24,14 22,35 18,1 2,-41 -4,-31 30,-4 33,0 4,35 8,38 17,4 15,-41 15,-35 18,-2 12,39 11,35 17,0 22,-19 10,-18 3,-17 -20,-21 -15,-21 -21,-29 10,-16 35,1 27,8 26,3 24,-14 15,-24 17,-27 17,-25 12,-18 6,-23 -1,-30 -11,-22 -34,13 -43,13 -28,-5 -18,-14 -15,-26 -20,-34 -18,-28 2,-15 19,-16 16,-13 18,-15 24,-20 14,20 -13,31 -17,26 14,28 29,21 21,2 4,-40 0,-44 14,0 23,21 18,22 24,30 27,-3 8,-15 -14,-28 -22,-27 -28,-28 -36,-23 -24,-15 -23,-15 10,-34 24,-19 21,-20 16,-15 16,-14 15,-22 3,-24 -26,-5 -25,-3 -36,-11 -37,-14 -29,-11 -23,-8 -25,-13 -23,-18 34,-23 32,-9 29,-8 23,10 16,23 23,11 28,5 30,3 28,-9 8,-25 -3,-24 -31,-12 -29,-4 -28,-13 -7,-18 24,-29 -7,-28 -23,-23 12,-17 31,-12 30,-19 3,-28 -20,-19 -31,1 -31,13 -28,9 -16,-16 -3,-30 -5,-23 -9,-33 -4,-33 1,-32 8,-31 7,-35 11,-38 16,-33 15,-35 15,-30 22,-2 25,18 26,1 17,-15 8,-25 1,-26 1,-25 4,-24 9,-26 9,-28 5,-30 2,-36 6,-22 9,-20 7,-21 8,-22 9,-23 10,-22 8,-18 7,-19 5,-18 4,-18 5,-33 7,-29 11,-17 25,-13 34,-17 34,-15 28,-21 15,-23 -6,-25 -26,-12 -22,-8 -20,-6 -19,-8 -29,-13 -16,-8 -14,-14 -2,-27 17,-15 1,-19 37,-8 36,-6 25,-5 19,-8 28,-2 37,2 11,-14 -1,-20 -16,-16 -30,-5 -27,13 -27,4 -37,-7 -30,-31 0,-31 27,-17 42,-8 33,-15 23,25 16,28 15,-1 8,-35 -7,-35 34,-9 38,10 -3,30 2,11 36,0 34,4 13,-12 -18,-24 -18,-21 -10,-40 -9,-34 -7,-16 0,-22 4,-21 10,-19 14,-16 16,-13 18,-11 18,-8 18,-8 18,-8 18,-6 20,-4 21,-4 20,-4 20,-5 18,-3 19,0 19,3 19,5 19,6 20,5 20,5 20,6 21,7 21,7 21,7 20,8 20,8 19,8 19,8 21,7 21,8 20,10 19,12 21,14 19,17 19,28 15,27 11,9 27,-16 22,19 -8,23 -20,18 4,18 21,11 20,11 18,27 -15,29 -12,32 -10,34 -10,31 -8,30 -5,28 -3,27 2,26 5,26 12,22 16,19 16,16 16,17 14,14 9,16 -3,27 -14,19 -24,0 -25,-19 -20,-20 -24,-13 -19,6 -8,28 0,31 -7,26 5,22 13,19 8,24 4,26 3,30 0,32 -10,38 -21,1 -10,-38 -6,-28 -32,6 -13,23 -17,18 -15,12 -17,13 -22,20 -19,-1 -12,-24 -11,-15 -12,-17 -11,-13 -16,-14 -15,-11 -24,-5 -26,-5 -21,-21 -6,-23 11,-27 4,-32 -16,-5 -29,24 -27,30 -23,3 -25,-8 -34,-21 17,-21 33,-9 30,-3 12,-22 -9,-25 -6,-27 -22,-37 -22,-22 -21,-21 -17,-21 31,-14 26,-4 23,-1 24,-2 26,-2 24,21 -12,39 -5,39 -12,37 6,20 20,9 23,-9 23,-12 18,3 -14,36 -2,35 34,-2 23,0 37,-15 25,16 8,24 9,24 31,29 12,-17 -4,-39 -2,-45 5,-39 2,-28 -17,-12 -19,-15 -30,11 -32,-1 -20,-6 -23,-15 -19,-18 -19,-17 14,-27 28,-19 23,-21 23,-17 22,-2 20,15 16,20 22,19 27,10 22,-9 6,-20 -3,-23 -4,-20 -2,-20 1,-22 4,-24 9,-23 11,-26 12,-29 10,-31 5,-37 -25,-23 -26,33 -25,32 -25,26 -22,17 -23,17 -26,13 -28,11 -29,12 -28,11 -27,8 -26,4 -26,5 -29,5 -28,5 -28,8 -33,12 -33,17 -27,24 -21,27 -25,26 -13,23 32,20 34,17 27,17 27,11 28,15 -4,18 -28,13 -27,5 -30,-22 -23,-16 -19,4 -1,36 1,25 -13,12 -14,28 -15,23 -11,32 2,36 37,-20 34,-8 35,0 27,-3 18,-5 19,0 20,1 21,1 19,-3 21,3 21,27 9,30 -6,22 3,30 24,31 4,18 -6,30 -12,19 -10,16 -18,16 -22,13 -24,8 -25,2 -25,-7 -21,-7 -16,-12 -13,-20 -5,-21 -4,-21 -11,-32 -16,-25 0,-26 28,-7 33,-7 28,0 20,24 14,37 26,2 7,-40 1,-40 -17,-18 -19,-3 -21,0 -20,-1 -21,2 -22,3 -24,2 -24,5 -28,12 -12,15 -28,37 -16,13 -31,16 -20,0 -17,-11 -13,-12 -13,-18 2,-22 4,-22 5,-29 2,-32 3,-28 -10,-29 4,-29 17,-20 39,9 39,5 13,-28 -12,-35 -4,-33 -12,-29 -6,-29 3,-30 8,-27 12,-26 15,-26 19,-24 21,-20 22,-15 23,-13 24,-9 26,-7 31,-9 30,-7 26,-7 24,-8 24,-7 27,-7 28,-8 24,-8 24,-9 23,-11 30,-9 33,-16 31,-23 26,-29 15,-8 25,-8 8,-33 -26,-12 -30,-6 -18,-22 -35,-18 -16,10 18,35 22,26 -1,18 -22,15 -25,14 -25,0 -24,-13 -25,-12 -27,-4 -13,16 -2,29 -29,17 -23,-24 7,-34 -2,-22 5,-23 15,-11 37,6 35,9 24,5 23,4 1,-18 -26,-25 -30,-18 -29,-17 -35,-3 -32,20 -29,32 1,22 -3,22 -28,12 -11,-26 -6,-37 -14,-3 -25,27 -23,14 -17,-2 -28,-15 -41,-18 -18,23 1,22 27,11 32,10 34,9 33,-5 25,9 32,27 -10,29 -43,12 -45,-3 -22,-14 -6,-21 -21,-6 -22,9 -7,25 0,36 -23,3 -24,-21 -30,-16 -33,-1 -32,1 -2,15 16,23 14,28 4,39 -7,30 -9,28 -9,25 -6,23 -2,22 0,24 1,23 6,23 14,21 21,25 -11,20 -17,14 -31,11 -26,1 -27,-8 -22,11 -18,21 -11,25 2,24 36,14 34,9 20,27 -24,32 -34,31 -20,-6 -21,-15 -19,22 -20,11 -1,35 5,42 -2,32 -1,26 -2,28 -6,28 -1,29 -4,27 -9,26 -11,24 -15,22 -18,20 -20,19 -21,15 -31,8 -36,-3 -36,-12 -26,2 -15,18 -8,29 -10,41 -4,42 10,27 21,8 28,-16 32,-17 24,21 15,41 18,35 10,35 6,28 -4,24 -9,27 5,24 14,25 23,15 30,14 15,20 15,26 14,29 2,34 -1,28 -17,29 -22,22 -16,-8 -12,-31 -17,-36 -26,-6 -11,35 10,24 11,22 9,20 10,16 17,13 22,18 16,26 -15,21 -31,0 -34,-18 -36,-12 4,-35 -6,-33 -13,-4 -19,25 -17,20 -22,21 -17,23 35,18 32,24 22,24 24,30 11,39 5,38 8,24 20,3 20,-13 21,-30 22,-26 19,-17 24,-18 18,-12 16,-12 14,-13 18,-24 11,-22 8,-18 8,-20 8,-21 10,-23 10,-21 10,-20 12,-22 15,-17 18,-16 23,-8 20,1 21,7 14,11 15,31 1,19 -6,34 -4,19 -6,19 -7,19 -8,19 -9,22 -9,24 -7,24 -3,24 4,25 10,25 15,20 10,21 -7,24 -11,29 -1,27 -1,28 -12,18 -23,20 -2,19 32,13 22,20 -5,25 -17,31 -30,7 -19,-25 -18,-32 -16,-32 -18,-24 -8,-18 21,-21 18,-21 -10,-23 -24,-18 -30,-21 -36,-14 -29,3 -7,20 10,27 12,25 12,19 9,20 10,19 12,21 13,22 13,22 12,23 12,16 15,15 8,16 -22,26 -27,26 -17,-8 -1,-33 0,-26 -12,-23 -18,-27 -17,-29 -16,-29 -17,-31 -17,-31 -15,-37 -19,-37 -22,19 -17,25 -21,12 -18,1 -23,-26 -28,-24 -30,2 -1,20 10,33 6,30 -14,17 -17,14 -14,21 -13,26 -3,22 31,5 32,6 36,13 32,9 32,13 4,16 -22,20 -25,15 -18,16 -26,22 -16,-1 0,-38 5,-35 -25,0 -30,0 6,34 7,39 -28,1 -43,-1 -6,-24 9,-34 -7,-32 -30,14 -12,37 -7,40 -4,37 -4,27 -7,19 -14,29 3,27 22,12 30,1 27,-8 23,-25 22,-18 25,-12 29,-7 32,-11 31,-19 27,-26 24,-37 20,-29 17,-3 30,16 10,-15 -7,-24 -14,-22 -13,-20 -13,-25 -15,-33 -19,-14 -21,4 -20,8 -27,0 -14,-17 20,-23 34,-15 33,-10 23,-2 17,20 19,33 18,33 18,32 25,28 9,25 -3,29 -22,34 -27,28 -22,23 -16,20 -14,20 -13,22 2,25 8,24 5,24 4,24 0,25 -12,24 -23,8 -19,-12 -15,-34 -12,-23 -9,-20 -18,-11 -23,0 -26,9 -8,22 17,33 16,32 -8,21 -27,14 -20,11 -27,2 -23,-4 -24,-4 -24,-5 -14,-14 -3,-33 -17,-24 -24,-1 -22,20 -11,28 -5,31 -16,19 -26,7 -27,-7 -24,-7 -24,-5 -25,-8 -26,-10 -34,-18 4,-17 19,-12 27,-19 21,-5 18,-8 19,-10 18,-11 17,-16 30,-27 -6,-17 -33,-9 -40,0 -25,-4 -24,-1 -25,2 -23,4 -25,9 -24,15 -28,11 -24,9 -19,2 -22,-4 -6,-20 -7,-23 -14,-32 21,-26 20,-12 17,-29 2,-16 11,-25 14,-21 7,-32 -34,-14 -19,-27 -7,-41 -6,-39 -2,-33 1,-30 8,-29 19,-3 15,25 6,21 5,27 7,29 7,31 16,14 25,-8 23,-13 25,-10 25,-12 16,-19 8,-23 0,-27 -6,-35 -26,-32 -21,9 -7,34 -4,26 -13,25 -20,-2 -14,-37 -18,-34 1,-24 32,-19 37,-20 -5,-14 -32,-12 -24,-2 -24,-2 -18,24 -18,30 -19,0 -16,-37 -7,-41 22,-13 29,-8 1,-19 -4,-22 -30,-24 -34,-27 -24,-24 -20,-25 -22,-29 -24,-30 -21,-32 -16,-26 -13,-23 -11,-23 -9,-23 -6,-24 -6,-24 -8,-23 -10,-23 -12,-24 -12,-23 -13,-24 -14,-24 -14,-25 -15,-26 -16,-27 -17,-27 -19,-29 -18,-29 -19,-29 -20,-30 -20,-30 -21,-31 -21,-31 -21,-31 -21,-31 -22,-30 -22,-27 -22,-25 -20,-23 -19,-21 -15,-17 -16,-15 -15,-16 -18,-15 -18,-13 -23,-11 -21,-10 -21,-11 -22,-11 -22,-14 -21,-13 -20,-15 -17,-17 -14,-18 -12,-20 -13,-23 -12,-21 -5,-22 22,-29 29,-18 13,-30 -15,-10 -28,-2 -29,-6 -36,-18 -18,-18 -10,-26 -7,-24 -5,-24 -3,-24 -2,-23 0,-24 0,-24 1,-24 -1,-22 -1,-21 -4,-20 -3,-17 -6,-19 -7,-18 -9,-16 -22,-27 -24,-20 -15,-11 -28,-21 -16,-11 -17,-10 -20,-9 -21,-12 -33,-13 -33,-15 -25,-7 -22,7 -14,13 -11,24 -9,32 -5,33 -4,31 -12,19 -27,-2 -23,7 -4,22 11,28 13,31 11,29 10,28 15,14 30,-19 20,-13 20,-15 8,-28 -26,-7 -32,-2 -20,-24 11,-13 23,-8 13,-20 4,-30 4,-27 10,-30 28,33 24,27 22,25 19,21 12,17 7,18 3,20 1,22 0,22 -3,23 -8,21 -16,14 -33,1 -30,-3 -27,-3 -31,4 -6,16 10,23 18,27 14,29 0,23 -38,20 -33,16 -27,24 0,19 34,18 36,24 23,23 6,24 1,26 1,26 1,28 -4,29 -9,30 -16,34 -10,35 -11,32 -13,29 -17,29 -25,26 -16,23 -15,34 -21,3 -32,-7 -15,18 7,24 18,19 16,22 22,6 26,-4 37,-2 32,9 29,24 27,20 32,25 26,31 4,37 0,36 0,37 -15,23 -26,-1 -32,-1 -7,25 6,39 9,34 12,28 14,27 12,25 13,22 15,20 15,20 15,20 13,20 11,20 10,21 9,21 8,22 7,24 7,23 7,23 5,24 5,26 11,27 10,32 -18,23 -28,20 -27,5 -7,-19 4,-29 -10,-10 -35,6 -35,6 -8,18 20,27 20,28 6,37 4,38 3,34 14,14 33,-10 30,-3 26,6 9,21 -14,16 -24,4 -24,3 -17,12 6,24 15,29 12,30 15,29 12,31 -12,19 -25,-1 -17,-19 -12,-26 -10,-27 -12,-27 -14,-27 -11,-26 -16,-20 -12,-19 -4,-24 2,-29 -4,-33 -9,-33 -15,-30 -20,-26 -23,-21 -12,-25 5,-20 22,-17 42,-6 45,-6 45,-1 15,-13 -9,-31 -10,-32 -10,-31 -12,-29 -12,-26 -16,-23 -20,-25 -24,-26 -16,14 -5,24 6,22 10,19 22,25 20,38 8,31 -14,19 -27,4 -31,-3 -25,-24 -20,-30 -8,-30 10,-27 3,-31 -6,-34 -17,-37 23,-14 38,-7 4,-20 -17,-31 -14,-30 -10,-29 -7,-29 -5,-32 -2,-36 -17,-8 -23,11 -19,15 -35,12 -5,-11 8,-26 10,-19 4,-21 -29,-21 -31,13 -27,8 -19,-4 -19,-6 -20,-6 -20,-7 -19,-9 -17,-12 -15,-13 -14,-15 -11,-15 -11,-16 -12,-15 -14,-21 -23,-19 -22,18 -8,19 -9,19 -6,17 -3,18 -1,21 5,22 11,23 12,22 15,21 19,17 23,10 28,2 34,-2 5,24 6,26 14,18 21,23 25,0 34,1 34,-16 35,-18 26,-12 24,-3 16,19 10,42 10,38 -28,5 -29,-19 -17,31 -3,24 -5,31 26,12 26,12 14,21 2,23 -13,20 -20,34 20,49 32,28 20,22 -1,15 -29,15 -22,22 9,32 17,31 21,30 23,16 16,17 11,25 6,31 -4,24 -15,20 4,23 15,20 14,18 24,27 9,19 9,18 9,20 2,33 -9,38 10,8 32,0 5,15 -11,26 -19,37 15,2 31,-4 21,-19 26,-23 23,12 20,30 17,25 19,26 20,25 19,25 14,38 -19,8 -27,-22 -20,-17 -20,-18 -16,-19 -12,-20 -13,-12 -21,-5 -19,8 -10,43 -1,42 20,-1 27,-6 25,13 25,23 17,19 -1,17 -17,20 3,29 22,12 24,-26 28,-33 15,20 13,37 25,21 42,-1 38,-10 7,13 -10,28 -19,21 -26,19 -25,-3 -26,-23 -32,-26 -24,4 12,41 24,29 26,22 18,25 27,-8 22,-23 23,-14 22,6 24,15 1,17 -27,13 -23,9 -22,18 33,25 32,25 24,0 11,-26 6,-37 16,-13 31,9 31,10 30,12 29,18 29,22 17,-11 1,-41 15,-24 30,13 31,19 6,20 -16,29 -33,28 -19,18 4,21 23,13 36,2 21,9 34,18 32,26 18,15 19,15 27,23 22,20 3,22 -15,35 -19,34 -27,7 -32,-23 -16,-18 -16,-20 -16,-32 2,-25 6,-28 -24,-18 -35,3 -18,-19 -28,-2 -16,19 -17,29 -19,2 1,-41 7,-28 4,-30 -3,-24 -17,-17 -26,-21 -22,-14 -17,-11 -22,-2 -17,12 -19,38 -24,34 24,19 31,-5 19,-26 22,-4 16,21 6,21 -3,25 -4,37 -6,24 -6,22 1,28 34,-6 23,0 28,5 21,-7 13,-31 27,-5 17,42 18,37 23,30 26,28 26,23 32,13 32,4 23,-11 10,-34 14,-32 18,-28 31,-23 -1,-20 -30,-26 -24,-25 -25,-24 -24,-21 -24,-20 -24,-19 -25,-19 -30,-16 -17,-16 15,-27 21,-28 20,-28 -8,-15 -33,-14 -30,-19 -29,-24 -28,-35 -21,-8 -18,29 -9,24 -10,21 -20,9 -30,-14 -32,-11 -31,-11 -29,-16 -29,-13 -23,-17 11,-29 18,-28 0,-26 -23,-26 -37,-24 -43,-4 -37,10 -14,-16 11,-37 11,-30 -7,-22 -18,-20 -22,-20 -19,-21 -18,-22 -16,-24 -17,-24 -21,-27 4,-19 21,-27 11,-28 -15,-25 -31,-9 0,-35 35,-26 8,-34 -3,-32 -7,-32 -4,-35 -16,-11 -28,8 -27,6 -29,-8 -5,-19 30,-18 38,-13 26,-7 24,-8 12,-27 -5,-29 -10,-25 -9,-24 -8,-23 -7,-24 -6,-23 -6,-23 -6,-22 -6,-22 -6,-22 -8,-24 -7,-23 -7,-23 -14,-22 -18,-18 -15,-20 -15,-21 -14,-20 -12,-19 -10,-20 -13,-20 -12,-23 2,-21 26,-15 39,-15 24,-10 20,-11 31,4 2,26 -1,26 -25,17 -31,11 -12,19 15,27 18,27 16,23 21,14 23,-9 31,-29 38,-25 27,16 4,17 -15,28 -20,18 -22,17 -24,9 -13,18 6,27 10,27 8,29 9,28 8,29 8,29 9,30 10,34 12,24 22,4 31,-15 34,-18 1,-21 -24,-20 -26,-13 -16,-14 -10,-22 -8,-23 -6,-25 -7,-26 -6,-26 12,-19 26,-9 31,-7 34,-6 25,14 25,15 -27,33 -37,20 -23,12 4,23 16,18 22,14 20,18 20,4 20,-15 16,-21 23,-18 32,-16 14,24 -5,35 -25,27 -25,20 -27,10 -21,13 5,20 27,11 24,4 26,2 26,-2 23,-8 17,-16 11,-20 12,-20 26,-16 32,-18 35,-18 31,-8 26,-4 27,-1 18,1 30,-2 29,2 20,2 19,3 20,6 20,8 20,9 18,10 19,11 20,11 22,10 21,12 22,12 27,13 34,22 29,21 36,28 19,29 -9,16 -27,1 -25,-8 -30,-3 -4,24 -2,28 -2,24 6,26 16,8 23,-19 32,-31 31,-2 13,16 -5,37 -10,44 -2,42 2,40 8,31 3,27 21,17 21,26 -30,12 -23,0 -32,-4 -7,-30 -1,-36 -29,-9 -12,24 -3,35 -9,34 -8,34 -13,29 -14,20 -13,14 -15,13 -17,9 -20,7 -28,7 -29,8 -28,7 -27,9 -26,14 -24,4 -21,-15 -10,-24 -5,-32 -8,-40 -12,-38 -10,-35 9,-21 19,-13 20,-2 20,11 10,23 4,22 11,24 21,3 23,-2 21,-25 18,-37 15,-31 20,-29 -2,-26 -41,2 -44,6 -41,1 -33,3 -29,7 -29,13 -34,17 -30,22 -16,-3 -12,-28 -14,-26 -18,-21 -18,-17 -23,-29 14,-10 30,7 23,11 21,16 17,20 28,1 40,-16 39,-10 36,-5 36,1 20,4 21,-1 28,-6 28,-6 26,-8 17,14 9,22 -5,28 2,35 24,21 16,-36 14,-32 22,-28 21,-18 19,-33 -19,-16 -41,10 -40,8 -7,-23 2,-37 -2,-35 2,-26 -3,-21 -33,-6 -28,3 -23,2 -22,33 -5,28 13,19 24,6 30,10 -8,29 -30,8 -30,6 -27,-3 -19,-18 -5,-30 -5,-28 -6,-25 -7,-24 -10,-20 -13,-20 -18,-21 -24,-5 -24,4 -20,20 -16,21 -16,22 -13,21 -16,28 6,24 21,5 30,-23 32,-18 24,9 14,28 10,28 -10,22 -33,13 -32,8 -21,1 -24,-13 -33,-19 -36,-15 -35,-8 -18,-19 12,-21 34,-19 24,-16 5,-20 5,-24 4,-23 6,-29 -7,-36 -25,-9 -35,17 -30,14 -25,10 -24,8 -25,3 -24,0 -24,-1 -23,-3 -23,-7 -22,-12 -23,-6 -25,4 -24,9 -24,9 -20,12 -12,22 -10,26 -1,36 4,36 5,36 3,35 0,30 -3,24 4,24 3,34 -3,34 -10,35 0,32 15,23 19,22 29,19 29,25 17,28 3,30 0,32 15,12 32,6 24,14 22,16 21,18 21,21 17,23 -3,27 -23,26 3,18 28,15 36,14 27,-4 18,-17 3,-20 -16,-20 -22,-23 -6,-30 -6,-26 -16,-19 -24,-20 -23,-20 -25,-20 -28,-17 -23,-23 -10,-32 -4,-33 -7,-23 -25,-11 -24,-15 -18,-21 -10,-23 0,-27 1,-27 -1,-28 -2,-28 -1,-28 -4,-26 -2,-23 -2,-23 -2,-22 -3,-21 -2,-22 -2,-21 1,-21 10,-20 18,-12 24,-2 32,11 32,7 30,3 28,1 26,-1 28,-2 25,-7 41,-3 -3,29 -30,20 -31,12 -34,2 -35,1 -34,-2 -35,-6 -32,-1 -10,22 5,40 4,38 5,38 4,35 1,30 0,26 -1,25 5,23 11,20 18,10 28,-8 26,-18 7,-16 -10,-23 -20,-35 -14,-38 -6,-30 -5,-26 -4,-29 8,-20 30,-6 41,2 33,5 31,11 21,27 -18,22 -36,-4 -26,-2 -24,13 5,32 15,33 17,29 18,27 33,12 11,-12 -10,-31 -5,-21 15,-28 25,21 20,20 19,25 14,26 -3,24 -19,21 -33,5 -44,-4 -38,-4 -29,13 -21,19 -7,20 5,23 16,27 17,22 20,20 21,17 20,18 22,14 24,-6 32,-12 28,-10 22,-24 -2,-23 -39,5 -34,5 -33,0 -25,-15 -18,-20 -5,-23 15,-17 23,-2 20,5 16,15 22,8 21,-9 17,-33 26,-31 27,-8 18,10 6,33 5,31 3,30 0,34 -10,24 -20,21 -14,24 -9,34 -16,6 -27,-15 -29,-2 -10,16 10,30 15,31 19,25 21,3 24,-22 22,-22 15,-24 9,-31 7,-21 17,-10 22,3 6,24 -7,30 -6,31 -9,27 -17,12 -23,5 -15,18 6,18 23,23 25,20 33,21 18,0 -7,-36 -8,-34 11,-32 13,-28 11,-26 25,-29 18,7 -2,41 -7,33 -8,32 1,31 8,27 5,24 -4,24 -15,28 -21,30 -17,26 2,20 26,20 26,21 25,21 23,21 21,21 21,21 22,21 23,22 25,19 15,18 2,26 1,27 4,27 2,26 3,37 -28,-10 -15,-34 -13,-26 -15,-27 -17,10 -10,17 -2,20 14,22 9,22 -19,19 -30,9 -28,13 -25,17 -23,20 -23,-1 -20,-20 -20,-19 -25,-15 -24,-11 -19,-17 -11,-23 -10,-22 -13,-21 -18,-10 -24,1 -27,-2 -25,-8 -22,3 -7,23 -13,42 -22,37 6,22 19,12 33,-19 25,-24 30,-12 20,11 -2,37 -13,36 -3,29 2,23 40,-8 29,-26 25,-16 21,10 21,22 20,31 9,33 -10,21 -28,8 -40,-2 -42,3 -37,6 -32,5 -25,0 -23,-2 -27,15 -1,30 0,30 4,27 22,19 38,5 36,0 31,-6 35,-19 31,-15 34,-18 34,-12 23,1 7,19 -2,25 -4,22 -3,24 5,18 17,14 26,-3 19,-20 10,-23 5,-22 4,-21 3,-21 4,-22 6,-20 2,-22 -4,-21 -11,-15 -25,-1 -27,-17 4,-26 20,-19 19,-17 20,-15 25,-10 28,-9 31,-6 29,8 -1,20 -26,23 -27,16 -19,19 13,32 13,31 2,28 -2,27 -2,27 0,27 1,26 3,26 2,26 -6,27 -11,25 -15,23 -14,22 -15,19 -18,17 -15,14 -17,13 -18,12 -18,13 -19,14 -18,14 -18,16 -17,17 -16,19 -16,19 -12,20 -10,21 -11,21 -10,22 -13,25 -16,22 -19,24 -26,23 -27,18 -30,22 -25,21 5,18 39,11 36,0 25,-1 26,-3 31,-4 36,3 16,16 16,21 -18,24 -38,18 -24,14 -22,9 -19,7 -19,6 -19,4 -21,3 -19,0 -18,-1 -19,-2 -35,-7 -19,-4 -19,-4 -20,-5 -25,-6 -29,-7 -32,-9 -34,-4 -33,-5 -29,-8 -27,-9 -26,-9 -25,-15 -24,-20 -26,-24 -16,-28 1,-26 14,-19 30,5 30,13 22,10 21,10 21,8 19,6 21,5 24,3 23,0 24,-1 18,1 22,3 26,-4 10,-24 -4,-31 7,-25 22,-13 38,5 31,1 10,-21 -7,-28 -17,-27 -7,-26 -6,-24 -11,-33 -20,-23 -13,-24 -21,-11 -24,-4 -30,-5 -28,-4 -24,0 -21,4 -16,9 -12,14 -9,16 -12,27 -18,32 13,24 32,-4 28,-8 30,-11 37,-11 17,14 -1,29 -15,37 -21,36 -25,22 -28,6 -32,-10 -31,-14 -30,-14 -26,-18 -19,-24 -19,-14 -25,2 -15,7 -35,9 -30,10 -34,-2 -13,14 -23,18 13,29 20,32 7,38 -18,18 -25,1 -31,-17 -33,-29 -25,-30 -23,-2 -26,4 -31,14 -39,10 -18,19 -38,23 9,21 22,8 31,14 24,18 20,21 19,21 22,17 26,16 29,14 30,11 28,10 27,10 27,9 28,9 29,10 31,10 33,10 35,10 36,7 37,7 38,5 37,4 39,5 39,16 33,13 32,8 34,8 33,4 33,2 32,1 32,-2 30,-4 29,-6 27,-8 26,-10 25,-12 23,-15 20,-17 17,-19 16,-19 17,-19 19,-18 22,-15 7,-21 -6,-27 1,-26 3,-30 1,-27 0,-21 -1,-19 -4,-17 -3,-19 -2,-20 5,-27 9,-17 12,-24 25,-21 18,-9 18,-8 20,-6 22,-4 22,-3 24,0 25,-1 24,-2 24,-1 24,-1 25,-1 26,0 29,-1 32,4 18,7 18,8 22,8 26,7 26,3 26,-1 22,1 23,2 22,6 23,3 23,4 22,5 22,4 18,5 34,9 19,8 19,6 24,7 25,9 25,9 25,6 26,6 25,7 25,5 24,7 24,10 24,11 24,11 23,12 23,13 22,15 21,16 20,17 20,18 17,20 16,22 15,24 13,24 14,21 24,19 22,20 23,20 26,17 25,14 23,13 25,11 27,9 28,6 29,4 30,2 29,-1 30,-4 30,-5 30,-9 29,-11 27,-12 27,-15 26,-20 25,-15 24,-7 23,-9 21,-8 19,-8 18,-8 18,-7 31,-11 26,-24 -6,-27 -6,-23 -4,-23 -9,-18 -21,-8 -28,3 -26,3 -25,-12 -17,-22 -19,-28 -21,-29 -16,-24 8,-20 19,-19 10,-22 7,-23 0,-21 -8,-20 -3,-19 2,-22 12,-16 24,5 23,26 17,13 22,-5 16,-13 23,3 37,3 29,24 -12,22 -36,12 -41,11 -38,8 -15,22 -1,39 17,36 33,14 27,-13 16,-23 12,-23 17,-12 20,12 14,24 7,25 12,31 12,22 14,19 33,18 24,-11 20,-28 14,-27 15,-22 27,-21 37,-17 13,16 1,28 0,41 12,41 37,21 42,10 41,0 37,-6 38,-7 38,-13 23,-23 10,-29 -21,-20 -17,-19 -31,-7 -31,6 -35,12 -23,6 -23,-1 -17,-16 -6,-24 12,-41 -8,-24 -17,-18 -22,-12 -25,-7 -30,7 -34,25 -24,22 -15,0 -33,-15 -35,9 -31,7 -14,-21 3,-22 21,-27 23,-28 7,-18 4,-21 -4,-19 -9,-19 -10,-18 -13,-16 -16,-14 -19,-12 -21,-10 -21,-12 -12,-17 -13,-18 -16,-17 -17,-16 -17,-16 -19,-16 -19,-15 -22,-12 -25,-11 -32,-6 -33,-4 -38,-1 -31,-5 -17,4 -22,-2 -23,-8 -26,-11 -25,3 -8,22 8,25 17,19 19,12 21,8 20,0 24,-3 27,4 9,14 -18,28 -9,31 16,14 27,-3 24,5 24,14 2,24 -19,26 -21,16 -17,21 -11,25 6,28 10,26 8,23 -8,24 -19,16 -32,-5 -21,16 -11,27 -2,28 16,20 31,2 22,5 16,23 7,30 2,27 -15,21 -23,13 -25,15 -23,16 -26,13 -22,11 -22,6 -20,1 -20,1 -18,-1 -20,0 -20,-5 -21,-10 -22,-9 -36,-9 -23,-20 19,-24 13,-24 18,-21 28,-4 25,-1 24,11 21,13 25,4 29,-2 16,-20 -2,-19 -19,-31 -15,-37 -4,-39 6,-35 10,-32 14,-28 14,-23 16,-23 14,-21 5,-26 -9,-21 -17,-23 -24,-21 -19,-17 -31,-28 -27,-31 -23,-26 -7,-25 9,-23 6,-27 -16,-16 -25,-9 -25,-3 -26,3 -22,8 -26,6 -23,-5 -24,-4 -22,8 -13,18 -6,20 -4,18 -8,20 5,23 21,15 23,0 25,-19 18,-17 24,-18 19,6 13,14 2,22 -6,24 -3,23 19,22 9,16 17,27 3,22 -3,21 0,21 1,21 0,23 -5,24 -10,22 -11,21 -17,18 -21,12 -27,8 -20,-4 -8,-37 -6,-31 -8,-23 -6,-21 -5,-24 -4,-25 -4,-26 -9,-25 -15,-15 -23,-14 -31,18 -8,17 -20,28 -10,20 -12,22 -19,15 -24,12 -23,0 -19,-14 -5,-30 -1,-31 6,-27 5,-27 -7,-23 -20,-17 -21,-13 -27,-5 -28,-3 -21,-11 -16,-20 -13,-21 -13,-21 -16,-17 -21,-9 -19,8 -4,21 4,23 7,23 10,23 12,23 14,22 16,20 16,19 12,24 4,30 -18,20 -31,10 -35,-13 -27,-27 -15,-39 -11,-35 -9,-32 -7,-31 -4,-33 0,-32 -6,-24 -18,-22 -15,-27 -11,-30 -7,-34 -7,-29 -19,-14 -30,0 -34,19 -24,20 -15,20 -13,20 -12,16 -7,22 11,24 28,0 29,-27 28,-27 19,5 10,35 10,31 8,24 1,25 1,24 0,25 0,26 0,26 -2,34 -19,28 -25,4 -20,-15 -8,-43 -3,-31 1,-29 -2,-32 -20,-20 -20,6 -12,18 -11,22 -8,20 -8,20 -8,21 -10,20 -18,13 -27,2 -26,-1 -11,-23 11,-33 14,-26 12,-24 16,-24 15,-23 -1,-25 -13,-26 -7,-27 4,-26 11,-24 16,-25 20,-23 20,-19 20,-16 19,-11 19,-11 14,-14 1,-21 -11,-16 -22,-6 -26,1 -25,8 -18,19 -15,20 -15,20 -14,17 -13,19 -13,20 -14,21 -16,21 -21,19 -8,22 17,23 7,25 -13,28 -11,31 -14,28 -29,1 -9,-31 -3,-22 -4,-24 -13,-17 -21,-2 -18,20 -12,27 -10,23 -10,24 -10,28 -16,24 -26,9 -24,-4 -26,-9 -1,-34 16,-37 17,-28 18,-26 18,-24 14,-20 11,-21 5,-22 2,-27 8,-26 13,-27 11,-27 -11,-20 -29,-2 -27,2 -27,2 -16,18 2,25 4,24 1,25 -2,24 -13,26 -23,8 -17,-15 -7,-23 -2,-22 -1,-23 0,-24 1,-23 0,-23 -3,-31 8,-30 20,-12 30,9 30,6 30,2 31,1 33,3 36,0 38,-2 14,16 -10,29 -21,29 -16,27 -11,27 -11,38 30,3 21,-21 21,-25 20,-28 19,-26 21,-26 22,-29 20,-32 22,-28 32,-4 37,-2 26,1 25,-1 -25,-39 -26,-33 -23,-20 3,-13 25,-14 32,-9 31,-2 17,12 -2,27 -11,29 18,23 20,-15 10,-17 5,-21 1,-23 4,-19 20,-12 26,-10 34,-9 25,12 15,30 6,28 -2,22 -5,30 -6,30 -8,25 -20,23 -19,-21 8,-43 3,-24 0,-28 -9,-29 -18,4 -14,33 -14,32 -11,19 -23,14 -22,21 -7,31 11,40 22,27 29,13 29,-5 35,-10 30,-9 18,-15 9,-23 14,-19 30,-12 34,-13 30,-16 27,-20 26,-25 26,-26 16,-16 -6,-19 -30,-11 -31,-12 -44,-12 -24,22 23,20 30,20 -8,16 -37,15 -36,20 -22,0 4,-34 8,-26 0,-23 -8,-24 -18,-26 -15,-22 1,-15 25,-15 30,-6 23,11 27,14 35,13 22,9 19,12 22,11 23,5 32,-14 29,-11 25,0 13,-11 10,-27 12,-32 17,-32 16,-25 21,0 34,20 37,3 31,-10 27,-14 28,-6 15,-14 0,-34 4,-34 9,-32 12,-27 -4,-17 -25,-14 -27,-17 -21,-17 -8,-13 16,-23 32,-28 23,-23 15,-6 25,7 40,6 30,8 5,10 -7,33 -2,36 -27,-10 -36,-22 -41,-6 4,22 30,26 31,22 17,19 -24,20 -17,23 -8,21 -5,21 -2,22 0,21 10,20 14,26 -7,25 -25,7 -28,-19 -28,1 -23,15 -16,18 -34,9 -23,0 -27,-7 -28,-8 -13,14 -11,29 -12,34 -14,31 -19,22 -29,-16 -27,5 -20,27 20,21 23,18 14,22 2,24 -10,23 -23,1 -37,-22 -30,-6 -20,19 -11,28 4,29 -13,20 -23,3 -33,-8 -30,-4 -21,17 -19,28 -16,33 -20,17 -24,0 -24,-8 -21,2 -13,17 0,25 6,24 15,20 30,-4 32,-21 21,2 12,22 13,19 29,5 12,-18 0,-24 -11,-21 -10,-24 7,-23 24,-14 26,-9 26,-2 18,10 7,21 0,25 -2,25 -9,24 -16,19 -15,22 -19,33 16,13 37,3 29,9 28,22 15,17 23,29 22,-1 14,-36 7,-34 12,-29 17,-32 16,-30 20,-20 25,-11 28,-7 29,-3 27,-1 26,-1 27,-2 27,0 25,3 24,8 25,9 20,-12 18,-17 23,-11 24,4 20,18 21,15 25,10 31,-2 -3,-25 -25,-32 -16,-20 -3,-23 15,-19 25,-6 20,-17 -2,-26 -36,-24 -31,-9 -28,-10 -27,-12 -31,-9 -21,13 6,22 26,25 31,21 12,27 -26,20 -41,12 -40,3 -27,-2 -25,2 -26,3 -27,3 -26,2 -27,2 -26,0 -27,-1 -27,1 -24,13 -25,18 -20,17 -16,23 -14,27 -13,24 -26,23 -21,-7 2,-41 6,-38 8,-35 -9,-25 -8,-25 -4,-25 14,-26 20,-5 17,26 9,23 17,18 18,-5 17,-23 9,-35 10,-42 9,-38 4,-36 10,-34 16,-35 9,-34 6,-24 16,-15 25,8 26,5 25,-6 21,-8 23,-8 25,1 8,14 -12,24 -19,14 -22,10 -22,8 -22,8 -20,11 -15,17 -9,18 -7,19 -5,19 -3,21 -4,21 -6,20 -8,20 -3,23 13,17 25,4 28,-1 27,-2 26,-3 27,-3 25,-2 28,-4 20,-19 -22,-23 -34,-10 -34,2 -32,6 -21,-14 2,-27 10,-28 14,-23 18,-17 27,-8 20,15 16,33 26,11 17,-23 0,-32 -8,-29 -4,-25 16,-27 22,-30 14,-27 9,-28 18,-30 20,-29 -1,-34 -25,-1 -35,6 -5,-14 3,-23 18,-33 28,-28 21,26 12,21 25,26 28,15 24,17 0,31 -14,29 -34,11 -22,15 -11,25 -11,28 -11,26 -11,25 -10,29 0,32 16,18 29,9 25,10 23,9 31,-1 6,-29 -22,-22 -27,-18 -10,-23 6,-28 9,-28 22,-13 22,14 37,7 15,-12 3,-28 16,-30 9,-25 5,-25 -1,-24 -6,-21 -7,-18 -13,-15 -19,-12 -22,-10 -21,-9 -24,-5 -21,-6 -14,-13 -7,-21 5,-39 -4,-23 -15,-18 0,-28 7,-29 30,-1 38,3 34,-1 8,13 -19,24 -18,16 -24,17 3,35 28,12 24,-31 19,-20 17,-16 31,-22 1,-18 -27,-29 -16,-21 -16,-14 -23,0 -24,13 -24,3 -16,-13 15,-25 15,-20 2,-30 1,-29 5,-33 0,-33 1,-27 -7,-29 -29,-7 -19,17 -22,19 -9,29 7,25 25,22 8,33 -10,30 -18,36 -23,31 -38,-13 -33,-4 -32,-7 -29,-11 -17,10 -19,30 -22,23 -28,20 -33,22 -5,22 11,19 23,18 22,22 25,21 10,26 -7,31 -10,33 -19,25 -24,13 -21,6 -23,-8 -26,-25 -24,-11 -22,6 -20,24 -19,35 -18,35 -17,33 -28,22 -29,8 -28,-1 -19,-13 -1,-27 30,-29 42,-3 13,-9 11,-23 9,-30 9,-30 20,-21 39,-13 24,-9 21,-10 36,21 26,23 18,-8 6,-29 -8,-29 -28,-29 -29,-20 -22,6 -18,28 -22,14 -24,5 -33,-6 -26,2 -11,22 -9,38 -13,33 -17,28 -29,8 -36,-9 -13,5 1,42 -7,37 -17,3 -24,-11 -29,-19 -33,-16 -23,12 -25,17 -23,15 -20,15 -28,10 -32,9 -32,14 -21,13 -18,-2 -22,-4 -24,1 -25,5 -24,7 -21,13 -23,9 -14,-15 -8,-19 -12,-18 -11,-26 -11,-33 -11,-28 -10,-26 6,-14 15,-24 23,-32 18,-31 -5,-19 -32,1 -29,-2 -13,13 -3,33 -4,32 -14,16 -29,1 -26,3 -36,2 -1,-15 29,-25 27,-17 14,-16 4,-22 -5,-20 -21,-13 -28,-12 -31,-17 -31,-18 -22,12 -14,25 7,24 36,10 33,11 -4,26 -20,20 -28,10 -33,-23 -27,-12 -22,15 -16,31 0,32 11,19 19,20 29,7 38,-1 38,-3 35,-3 34,-5 28,-3 16,11 8,24 6,25 -11,21 -20,6 -19,-17 -30,-15 -36,0 -34,2 -37,0 -36,-1 -16,13 2,34 8,36 22,6 24,-20 19,-13 24,-11 36,-3 18,12 -12,36 -2,36 12,5 23,-19 19,-25 40,-22 26,-5 18,15 23,39 24,29 24,32 -6,12 -37,-10 -22,-14 -24,0 -1,34 -4,25 -21,31 -16,-17 -3,-35 0,-27 -20,-26 -18,17 -7,37 -15,26 -29,1 -30,-2 -28,-1 -27,-2 -28,-4 -23,-9 18,-26 26,-7 29,-3 27,3 27,-18 -17,-34 -41,-3 -29,8 -22,7 -22,11 -22,-12 -3,-44 -3,-41 -1,-44 9,-29 -1,-19 -15,-14 -33,-7 -25,-17 -21,-20 -21,-21 -20,-20 -21,-21 -21,-20 -22,-19 -16,-20 1,-23 13,-21 10,-21 7,-21 4,-21 -1,-22 -5,-22 -5,-24 5,-22 12,-27 8,-26 20,-28 19,-1 9,28 -1,38 -2,31 -1,27 -1,24 -4,22 -6,23 -7,21 -9,22 -6,22 8,22 21,21 22,22 22,20 22,19 27,13 11,-22 -8,-22 -15,-17 -15,-15 -16,-15 -12,-18 -5,-20 3,-19 3,-20 4,-19 6,-21 4,-20 5,-26 8,-32 13,-35 25,-3 24,15 24,24 20,21 3,23 -2,22 -16,12 -28,9 -34,2 -10,22 0,29 10,29 26,26 32,16 14,-16 -9,-38 5,-30 35,-15 27,-15 2,-23 4,-24 14,-37 19,2 16,29 6,36 7,30 21,16 22,9 21,10 21,12 23,10 27,3 31,-1 34,-5 32,-5 16,12 -3,29 -8,32 -10,31 -16,29 -24,31 -4,35 12,39 13,32 18,12 39,-12 39,-6 33,-2 30,-11 -18,-26 -30,-18 -32,3 -38,12 -4,-16 16,-39 10,-37 7,-33 6,-31 6,-30 8,-28 11,-31 -7,-21 -39,-3 -38,0 -31,4 -22,4 -21,3 -20,1 -31,-14 -17,-11 -11,-21 -10,-19 -3,-28 13,-15 30,11 29,19 26,10 26,0 30,-3 33,0 35,1 35,0 27,8 14,21 8,26 -6,28 -12,26 -9,23 -6,22 -5,23 -5,26 -7,29 -5,26 19,13 42,0 26,21 5,39 10,16 29,-7 38,-22 35,-25 31,-24 14,-26 -2,-25 -9,-26 -13,-29 -15,-29 -18,-35 -30,-18 -13,24 -22,26 -16,24 1,17 33,-2 35,-3 13,21 7,24 -5,27 -18,22 -23,19 -18,1 -24,-24 -31,-25 -20,-15 -5,-22 4,-22 7,-21 8,-21 11,-19 15,-16 13,-18 7,-19 -11,-23 -14,-24 -14,-34 16,-11 30,6 27,5 38,6 20,24 11,37 8,29 9,25 12,25 14,25 15,23 14,22 0,20 -6,22 -5,25 5,20 25,6 11,-28 8,-31 15,-9 36,8 28,4 15,-14 5,-23 -6,-26 -26,0 -34,11 -31,-2 -15,-23 -15,-24 -12,-22 -10,-20 -7,-20 -4,-21 -4,-22 -4,-23 -2,-24 15,-25 18,2 12,29 7,28 4,31 6,27 10,25 16,23 25,9 30,-2 30,-2 34,-6 39,-10 10,-21 -40,-7 -30,0 -31,0 -27,0 -20,-10 -6,-18 -1,-27 0,-28 1,-38 19,-17 21,31 11,29 4,26 15,11 25,1 26,-11 21,-28 20,-27 -7,-15 -35,-7 -37,-11 -11,-27 21,-21 44,-8 37,-1 22,15 20,40 2,39 -4,25 -29,12 -19,21 8,17 37,16 17,12 27,-17 9,-30 -5,-37 -4,-33 9,-10 32,17 23,7 21,-15 20,-24 15,-27 4,-33 9,-31 20,5 21,25 21,23 24,8 31,4 33,-10 13,-31 -15,-35 -11,-34 0,-30 6,-26 13,-17 24,-15 20,-33 17,-41 20,-33 20,-28 20,-25 16,-24 0,-16 -28,-15 -33,-13 -36,-7 -8,16 20,25 18,24 -12,23 -21,27 -19,31 -20,35 -19,5 -17,-32 -14,-33 -19,9 -5,24 4,22 6,19 18,21 -3,33 -9,23 -4,24 1,29 5,23 -14,24 -30,-27 -28,-22 -26,-26 -22,-12 -26,-5 -14,11 8,32 10,41 -7,28 -6,27 -32,12 -39,-4 -21,-11 -6,-23 12,-15 24,-12 20,-22 -9,-18 -20,-8 -17,-2 -31,4 -26,22 -24,5 -28,-3 -20,-15 -9,-23 5,-32 9,-28 5,-27 9,-23 21,-22 18,6 14,34 12,33 21,15 34,-2 31,-3 26,-13 29,-12 27,-11 19,7 14,22 27,22 16,-8 -3,-26 -4,-31 -4,-31 -16,-9 -26,4 -26,5 -26,7 -30,13 -31,8 -29,-9 -20,-26 16,-34 22,-26 22,-23 15,6 24,37 37,3 37,-5 29,-4 10,-26 9,-27 23,-3 36,13 43,5 3,-18 -23,-18 -21,-11 -28,-15 -31,-11 -22,0 -15,21 -18,29 -21,24 -20,-3 -4,-25 15,-28 13,-22 9,-24 -9,-18 -16,-29 6,-25 5,-27 4,-26 19,-30 18,0 7,39 5,27 -1,27 -6,28 10,15 32,6 39,14 27,13 17,-5 13,-21 9,-31 8,-27 8,-31 -15,-10 -24,8 -19,35 -22,25 -16,-6 -5,-31 -2,-25 -12,-30 8,-33 39,-20 39,6 23,24 20,12 19,11 20,12 27,13 20,24 -34,13 -35,13 -6,18 22,19 38,18 30,17 16,-4 19,-25 19,-29 4,-23 -33,-27 -15,-29 8,-15 30,12 22,17 28,-10 13,-41 31,-12 30,-6 17,-13 4,-25 4,-28 11,-24 32,-4 35,-4 14,-17 -6,-25 -12,-25 -17,-23 -17,-23 11,-34 22,-32 16,-28 19,-16 24,-8 26,-6 30,13 23,11 22,-7 15,-26 15,-28 14,-28 14,-28 12,-27 10,-28 8,-29 17,-32 15,13 2,32 0,24 -2,26 -8,25 -13,20 -12,18 -10,18 -9,18 -10,19 -13,26 -13,33 -20,7 -29,-4 -31,-6 -33,-7 -29,8 -17,25 -4,28 5,25 12,23 9,26 6,30 -2,28 -4,26 -13,14 -25,-1 -31,-4 -18,14 -6,29 2,33 -17,15 -27,4 -26,10 -27,28 6,22 19,9 25,-14 35,-16 39,-11 7,18 -24,31 -29,29 -1,29 -6,29 -11,20 -24,-36 -15,-28 -20,-21 -29,-22 -16,29 -18,31 -18,25 -16,23 -12,21 -10,22 -12,20 -16,22 -21,27 -18,26 -16,28 13,18 27,-6 42,9 31,11 24,13 17,2 12,-33 22,-26 22,-2 10,33 10,43 -15,25 -22,14 -41,-10 -40,-13 -37,-13 -19,8 3,34 1,32 -3,27 -3,25 -3,22 4,27 16,5 17,-25 11,-25 3,-32 2,-32 11,-10 37,14 39,10 9,15 -30,20 -25,27 -16,32 -9,34 12,26 21,-7 7,-23 11,-28 24,-30 38,-19 41,-5 1,-20 -32,-18 -15,-24 22,-23 33,-6 41,-7 15,-20 -23,-7 -24,-6 -27,-16 -6,-29 12,-34 13,-33 -10,-8 -30,6 -33,3 -37,0 -24,8 -27,20 -34,8 -6,-15 18,-35 19,-34 12,-26 14,-21 18,-24 23,-21 15,17 1,33 -11,21 5,29 31,-2 29,-5 38,-12 11,-25 5,-30 6,-29 9,-23 13,-20 17,-20 24,-27 17,-28 5,-23 -30,-11 -37,-13 10,-24 36,-7 33,-6 10,-28 8,-32 6,-32 4,-33 0,-35 -22,-27 -7,-28 13,-10 31,3 35,3 33,4 12,24 -23,24 -30,23 -1,33 0,32 -6,30 -11,28 -11,27 -8,29 -4,28 -3,25 -7,23 -14,19 -18,20 -18,23 -16,22 -11,23 -6,26 -5,27 -4,25 -1,24 -9,21 -10,23 -9,21 -3,26 12,13 25,-22 12,-23 11,-21 15,-32 -1,-28 2,-32 11,-25 11,-22 18,-37 23,-21 24,-8 9,-13 3,-25 -1,-34 1,-26 4,-25 15,-31 23,-33 9,-20 -4,-18 -8,-30 14,-30 36,-22 28,-13 0,-18 -26,-30 -16,-31 25,-13 29,4 37,-12 -3,-23 -33,-11 -21,-13 16,-30 19,-32 20,-13 13,-20 4,-37 -7,-27 -3,-23 10,-32 38,-14 21,-29 5,-30 -3,-20 -31,-9 -31,-12 1,-15 27,-14 33,-6 26,-12 -2,-26 -18,-21 -15,-18 2,-20 16,-21 17,-25 -1,-24 -12,-23 -25,-29 -24,-32 -1,-37 8,-36 13,-34 17,-27 17,-16 19,-14 23,-20 20,-27 14,-25 9,-28 6,-32 -2,-33 -7,-28 -7,-22 -30,4 -24,5 -16,-8 -11,-16 -5,-17 3,-21 12,-24 12,-27 12,-27 11,-26 13,-24 16,-22 17,-23 18,-24 19,-23 18,-22 13,-22 -10,-35 -2,-32 17,-19 23,-14 1,-20 -28,-35 -26,-35 -16,-25 4,-14 27,-14 24,-21 5,-29 -15,-41 -17,-39 -15,-37 -18,-32 4,-22 38,-23 29,-21 0,-15 -23,-16 -23,-16 -26,-23 -28,-27 0,-23 14,-32 8,-44 -10,-8 -30,29 -18,22 -21,23 -9,22 19,22 27,28 25,25 22,20 -2,15 -28,17 -33,16 -3,17 17,21 15,19 13,22 10,24 9,26 9,28 -1,32 -17,19 -23,17 -27,-2 -8,-16 10,-30 13,-29 -4,-25 -12,-24 -15,-23 -19,-25 -23,-26 -9,-29 20,-26 32,-14 3,-13 -18,-21 -18,-17 -17,-2 -19,24 -20,31 -16,27 -2,23 13,22 14,21 15,17 15,17 14,18 8,22 -1,29 -9,32 -16,40 9,23 28,8 26,8 23,5 17,15 16,25 17,23 7,23 -9,20 -12,18 -7,22 -3,22 7,21 2,19 -12,18 -17,17 -15,18 -14,19 -12,17 -12,17 -13,18 -9,20 -8,21 -8,21 -9,21 -10,21 -12,20 -10,21 9,27 14,29 19,25 31,14 27,9 6,16 -11,25 -14,24 -9,24 -15,21 -20,13 -21,9 -24,6 -13,17 -5,29 -10,29 -11,32 -14,34 -14,37 -9,33 7,26 27,15 38,-5 18,16 3,27 -12,28 -2,39 10,30 -4,11 -33,7 -43,9 -38,11 -14,17 22,24 25,6 22,5 21,21 23,30 -22,15 -42,-14 -40,-17 -28,10 -25,22 3,23 27,23 -1,26 -11,28 -13,27 -11,23 -11,25 -24,26 -14,-5 4,-37 7,-27 8,-25 9,-30 -34,-3 -19,31 -12,32 -4,34 -18,31 -32,4 -36,-1 -12,15 -8,31 -14,30 -22,30 -32,20 -5,16 22,23 22,26 16,25 -5,17 -30,-3 -32,-12 -18,-21 -10,-29 -10,-32 -20,-1 -15,22 3,29 10,23 14,23 21,19 26,13 2,15 -11,28 -24,23 -30,12 -37,25 -10,-11 10,-28 13,-19 23,-17 2,-16 -20,-18 -15,-22 -23,-26 -14,9 -2,35 2,26 0,22 -10,31 -15,36 -21,22 -16,2 -25,-17 -26,-19 -23,-25 -17,-20 -19,-13 -22,-2 -23,4 -22,10 -22,15 -24,5 -16,-22 -14,-31 7,-32 22,-18 40,1 36,2 39,4 38,7 21,16 7,26 8,20 18,24 20,-4 8,-38 4,-34 3,-24 -22,-21 -23,-12 -19,-11 -20,-9 -22,-8 -21,-8 -23,-10 -24,-17 0,-22 20,-17 33,-2 29,7 25,9 25,11 20,14 18,17 20,14 25,-1 14,-11 8,-37 12,-36 25,-16 26,-1 20,21 21,3 20,-14 12,-20 11,-17 7,-23 -9,-17 -26,-2 -36,1 -42,-3 -37,1 -26,12 -16,23 -19,20 -20,-1 -23,-10 -26,-15 -25,-22 -21,-30 -16,-34 4,-35 23,-32 31,-19 36,0 36,11 33,20 29,18 26,12 26,7 26,5 25,4 26,3 24,6 21,15 23,8 26,-2 20,-13 8,-18 8,-39 17,-36 15,-28 8,-26 8,-25 15,-12 22,8 17,-2 21,-18 11,-21 -15,-33 -13,-26 3,-28 16,-19 25,-3 27,0 24,-2 26,-6 15,-22 -17,-20 -33,-11 -28,-10 -15,-20 4,-41 6,-35 8,-32 11,-31 11,-29 11,-28 12,-27 10,-27 8,-35 -11,-23 -27,19 -22,27 -17,26 -16,26 -13,28 -10,29 -10,29 -12,29 -15,29 0,42 11,35 5,25 -13,17 -26,14 -22,20 -1,24 14,29 -5,26 -25,24 -21,32 -15,31 -11,27 -9,25 -9,26 -16,17 -20,0 -29,-11 -30,-8 -26,-6 -25,-8 -22,-12 -21,-15 -20,-18 -24,-22 -26,-25 -24,-25 -22,-26 -18,-27 -3,-30 1,-32 -1,-38 1,-40 9,-33 29,-3 30,18 21,21 15,27 13,30 15,32 19,31 21,18 16,18 5,21 -3,27 9,23 19,17 26,6 27,-11 20,-23 14,-24 16,-21 12,-28 -15,-17 -33,-12 -35,-15 -25,-29 7,-21 36,-5 33,0 22,0 33,-5 22,-20 1,-25 -24,-16 -31,-14 -26,-6 -27,-4 -23,-4 -30,-4 -18,-23 6,-24 43,-8 32,-5 28,-2 30,2 28,4 27,-3 16,-18 2,-20 -14,-15 -20,-11 -21,-8 -21,-6 -22,-5 -22,-4 -21,-5 -35,-11 -11,-19 19,-20 25,-19 27,-11 29,3 27,9 26,16 23,17 27,9 19,-11 18,-27 20,-30 20,-27 18,-30 15,-35 13,-29 24,-10 24,9 16,27 12,27 26,21 30,3 25,-15 -2,-26 -26,-28 -23,-26 -14,-31 -13,-29 -22,-5 -22,6 -23,5 -22,3 -25,2 -23,7 -13,23 -5,28 -7,24 -8,24 -14,21 -22,14 -19,-4 -5,-30 -1,-35 3,-28 2,-27 -1,-28 -3,-28 -1,-30 11,-18 39,9 35,10 34,4 34,-2 30,-4 27,-3 26,-5 19,-18 13,-27 13,-27 11,-26 11,-22 13,-20 15,-20 12,-20 12,-21 12,-21 12,-21 8,-22 4,-25 5,-26 6,-27 3,-23 -12,-18 -24,-13 -29,-12 -32,-11 -22,-16 -18,4 -23,6 -25,5 -25,18 6,22 30,11 30,-3 28,-5 33,8 24,13 10,19 -4,28 -7,30 -10,25 -16,24 -15,24 -15,27 -19,20 -24,15 -14,25 -4,30 -10,22 -17,13 -20,4 -19,2 -19,0 -19,1 -21,-6 -11,-21 7,-23 38,-16 38,-13 15,-21 -8,-35 -5,-34 12,-15 28,7 30,3 21,-21 12,-21 11,-20 9,-23 -15,-16 -30,6 -22,17 -23,19 -17,-7 -11,-26 -12,-21 -25,-24 -18,8 -5,46 -2,41 1,29 2,29 -9,24 -20,3 -19,-12 -14,-16 -10,-18 -12,-17 -11,-20 -1,-21 14,-20 18,-20 7,-21 2,-29 -5,-43 3,-44 10,-36 -6,-19 -19,-10 -17,-11 -15,-21 6,-19 39,7 23,9 34,12 8,21 -4,25 -4,24 -2,27 15,25 23,-23 17,-29 19,-23 31,11 33,13 17,-13 13,-22 8,-24 4,-22 -2,-23 -13,-18 -17,-17 -14,-17 -11,-17 -12,-18 -34,0 -3,28 14,25 12,19 16,28 -13,15 -26,-4 -21,-14 -15,-17 -16,-14 -17,-9 -23,-11 -22,-6 -23,-8 -20,-12 -22,-29 10,-17 40,2 31,3 33,7 16,-19 15,-29 23,-11 29,4 18,-17 20,-27 20,-26 21,-26 17,-24 10,-21 12,-19 14,-18 16,-20 18,-17 14,-19 -7,-20 -19,-24 -27,-22 -31,-12 -13,12 13,29 18,31 -10,25 -18,24 -17,25 -16,25 -18,24 -16,21 -17,16 -25,6 -29,0 -26,18 -17,19 -17,15 -23,5 -19,-13 -13,-26 -15,-22 -23,-25 -19,3 -10,19 -1,32 -3,28 -12,25 -21,-1 -19,-13 -18,-16 -15,-15 -16,-12 -18,-9 -19,-9 -20,-10 -19,-10 -18,-12 -18,-12 -17,-13 -19,-11 -19,-10 -26,-13 -28,-18 -3,-21 21,-21 25,-16 22,-14 24,-20 21,-23 20,-20 22,-12 27,-1 15,13 6,35 2,35 -5,38 0,36 20,16 27,-6 35,-25 36,-23 30,-1 24,26 26,33 26,25 27,11 38,-12 40,-9 30,-17 25,-25 24,-28 12,-26 -2,-25 -25,-30 -17,-30 0,-31 10,-8 32,0 28,6 27,-2 7,-16 -10,-26 -19,-31 0,-43 -3,-41 -3,-37 -3,-35 -2,-32 -10,-15 -29,2 -31,1 -22,-11 -8,-20 7,-36 9,-43 3,-35 2,-34 2,-35 5,-34 15,-37 23,-34 -17,-24 -31,-22 -28,-26 -17,-19 -21,-22 -17,-29 15,-14 30,2 25,10 36,4 33,-3 13,-17 -39,-18 -29,-11 -25,-11 -23,-7 -35,11 -30,7 -31,7 -9,-12 29,-35 20,-33 9,-31 1,-29 -15,-19 -16,-18 2,-26 25,1 17,18 16,-1 15,-19 -2,-28 16,-12 26,-7 32,14 18,29 -5,25 -27,0 -35,12 -23,31 -5,33 -7,28 9,11 36,8 34,9 34,7 30,4 20,10 13,23 2,40 -1,37 -12,23 -23,-2 -32,-5 -24,17 34,23 29,11 19,15 7,24 -6,27 -23,20 -20,15 -9,19 -4,21 -3,22 -1,23 -1,28 -2,33 -2,30 1,37 17,5 18,-25 9,-29 2,-30 16,-12 35,2 33,1 32,1 45,0 -8,-25 -32,-14 -28,-6 -30,-6 -26,5 -26,0 -8,-15 12,-30 19,-30 25,-25 22,-24 -5,-19 -15,-21 -14,-25 1,-18 35,6 29,18 23,33 15,41 -37,22 -20,16 -2,29 39,-5 32,-9 22,26 18,42 11,37 -5,34 -16,27 -21,4 -33,-13 -38,-11 -35,-4 -24,16 -15,32 2,30 6,27 3,24 2,25 3,24 2,24 3,23 3,22 5,22 6,21 6,21 6,19 1,19 -2,20 11,26 27,30 13,21 13,26 27,-17 10,-21 27,-16 13,10 -5,36 -7,41 34,4 25,9 31,18 -7,18 -38,1 -41,-7 -23,6 -3,27 5,31 22,26 27,18 24,15 24,16 13,21 -11,23 -32,23 -30,21 -6,29 17,40 15,37 19,37 0,38 -20,34 -19,29 2,20 12,17 15,18 19,19 26,21 -21,26 -30,23 -14,18 2,19 25,8 38,8 -6,22 -31,16 -26,3 -14,10 -14,20 -19,22 -18,23 -17,25 -16,27 -16,28 -17,28 -11,35 4,29 36,-8 34,-8 14,11 5,26 12,35 10,36 4,35 -5,33 -8,33 -13,30 -21,22 -27,23 -26,24 -26,20 -27,17 -11,22 -5,26 7,26 16,28 24,28 18,25 0,25 -5,24 -9,25 -2,23 10,25 12,30 8,26 2,23 -1,21 -3,20 -3,21 -3,22 -4,21 -6,21 -7,22 -8,17 -9,18 -8,15 -8,19 -9,25 -8,37 24,6 37,-16 20,-6 18,-8 18,-9 14,-15 9,-23 3,-28 2,-26 23,-22 13,-21 10,-28 0,-25 -13,-31 -17,-33 -11,-29 -11,-28 -16,-36 -11,-33 -1,-26 4,-23 15,-21 18,-29 -11,-19 -25,-4 -26,-8 -15,-22 7,-30 32,-32 29,-28 29,-7 10,18 5,26 11,22 10,22 6,22 5,25 2,24 1,23 -2,21 -1,19 -2,23 1,22 2,34 17,12 31,-19 16,-5 23,-21 7,-20 3,-24 1,-29 -3,-34 -6,-33 5,-22 2,-26 2,-25 2,-25 -2,-24 -10,-20 -23,-13 -28,-13 -7,-22 2,-24 13,-24 27,-16 14,-28 1,-28 -14,-34 -15,-32 -19,-29 -19,-22 -22,-26 -37,-27 -45,-7 -12,-28 16,-33 14,-25 16,-21 29,-1 25,14 34,18 23,3 13,-2 27,-11 16,-10 15,-14 13,-16 12,-19 10,-22 8,-23 4,-25 2,-25 -2,-26 -2,-25 -4,-25 -8,-22 -14,-22 -13,-14 -17,-9 -16,-6 -23,-3 -36,-3 -24,-9 -6,-24 7,-21 21,-16 17,-16 7,-35 -22,-31 -20,-23 -8,-22 -8,-19 -4,-18 3,-20 16,-17 39,-22 23,-36 1,-33 -26,-32 -35,-18 -36,-22 -4,-14 42,-9 39,-16 29,-28 -1,-25 -26,-25 -26,-15 -22,-7 -21,-7 -13,-19 13,-21 32,-20 28,-29 -1,-36 -30,12 -24,16 -22,17 -17,-10 -21,-22 -21,-8 -17,17 -24,17 -17,-6 -10,-32 -7,-37 -8,-25 -8,-23 -5,-28 -4,-30 -4,-31 -4,-31 -3,-32 -5,-31 8,-26 20,-7 31,11 30,12 -4,23 -26,16 -10,17 6,32 6,31 2,27 12,34 22,-6 9,-34 2,-31 2,-40 15,-4 20,25 18,31 2,34 -23,36 -29,23 -1,20 40,13 30,14 16,-8 -3,-27 -3,-24 13,-27 8,-44 0,-38 -11,-32 -20,-10 -21,-11 -36,-19 7,-29 27,-23 30,-16 17,-15 13,-19 3,-23 -1,-23 -4,-29 -10,-30 -20,-22 -23,-16 -31,-14 -7,-17 5,-26 -8,-23 -4,-36 -6,-24 -41,-19 -34,-16 -32,-7 -14,-14 2,-34 6,-39 -17,-30 -22,-26 -28,-9 -22,0 -21,-4 -21,-5 -31,-12 0,-18 42,-11 27,-15 21,-33 8,-40 -16,-42 -31,-27 -30,-9 -26,-1 -21,3 -21,7 -19,15 -21,16 -29,13 -26,-14 -18,-22 -15,-22 -14,-21 -3,-25 23,-24 14,20 12,24 16,21 33,1 21,-26 23,-15 20,-1 26,0 18,-7 -12,-42 -16,-42 -23,-13 -24,31 -11,24 -11,22 -21,7 -20,-15 -20,-31 -18,-33 -18,-23 -20,-18 -30,-4 -38,8 -36,9 -36,9 -36,13 -31,3 -15,-22 4,-31 -7,-25 -25,7 -22,26 -17,25 9,26 33,31 31,23 24,-6 39,-20 38,-13 36,-8 33,-8 18,8 -8,24 -8,24 2,32 0,29 19,20 9,24 17,20 15,24 19,20 -6,20 -38,11 -43,14 -40,14 -25,14 -9,18 11,28 15,17 21,-1 26,-24 15,-24 24,-15 35,-8 29,18 2,38 -7,22 -17,15 -25,-5 -30,-5 -13,16 -2,19 12,21 14,25 17,19 24,13 37,7 4,13 -21,33 -4,22 38,-3 22,-4 20,16 20,23 20,20 6,20 -9,26 -3,25 -1,26 0,26 0,24 1,26 -5,18 -28,4 -24,13 -19,14 -18,24 1,20 36,-12 29,-16 16,8 -4,27 -13,34 2,31 23,15 28,15 31,10 24,11 4,24 2,29 2,29 1,30 2,28 -9,31 -22,5 -8,-40 -5,-34 -3,-31 -6,-27 -20,-21 -30,-15 -25,-16 -16,2 -24,24 -32,21 -33,15 -7,27 21,20 33,7 35,-23 22,-27 22,-2 12,23 5,27 2,27 -16,15 -36,7 -28,19 4,22 24,8 29,-2 31,-1 3,28 -1,40 8,23 11,25 0,28 -17,20 -35,4 -26,9 -25,-3 -16,-17 14,-30 14,-27 8,-28 -16,-16 -36,13 -32,13 -32,5 -41,-1 -28,-20 13,-26 34,-16 26,-7 32,-16 4,-25 -13,-20 -33,-14 -29,-14 -22,-1 -28,11 -22,23 -28,-2 -14,-21 6,-28 24,-26 30,-19 31,-23 29,-24 28,-20 22,-10 20,-7 21,-7 19,-11 19,-21 -4,-19 -27,-4 -33,13 -27,13 -22,3 -21,2 -19,7 -20,18 -25,16 -26,15 -32,12 -19,-12 -7,-32 13,-29 17,-30 14,-19 15,-4 26,7 37,6 33,1 28,-2 16,-9 7,-23 13,-27 17,-26 19,-23 25,-19 20,-16 7,-24 -1,-32 0,-28 3,-31 -9,-28 -33,-14 -39,-5 -4,16 13,24 11,20 16,41 -10,32 -22,25 -20,24 -18,26 -17,28 -12,22 -18,7 -35,-3 -39,-8 -14,-19 6,-32 9,-33 11,-31 10,-32 8,-42 -28,6 -23,35 -14,28 -9,27 -7,27 -4,28 -2,27 -2,22 -13,17 -15,14 -16,16 -18,14 -24,10 -31,-3 -28,-22 -15,-22 -15,-23 -7,-28 9,-13 28,1 28,5 13,10 3,26 18,4 22,-10 14,-17 4,-19 2,-22 5,-21 6,-23 7,-24 6,-23 2,-22 1,-21 18,-25 18,-14 18,-15 33,-14 26,-2 17,12 10,29 11,30 4,28 -7,22 -15,23 -11,26 -8,36 13,8 28,-26 15,-25 17,-23 16,-24 1,-30 -13,-35 -17,-38 -13,-36 12,-29 14,-33 -28,-23 -22,-31 -18,-29 -13,-21 -20,-3 -21,18 -23,27 -22,23 -19,23 -31,33 39,7 24,-17 23,-24 26,-21 25,13 15,38 -1,29 -22,5 -30,-3 -28,13 -26,21 -22,19 -16,7 -22,-18 -30,-29 -28,-33 -5,-24 18,-17 26,-17 25,-17 19,-14 16,-12 15,-16 15,-16 14,-19 1,-20 -9,-28 -5,-29 -3,-28 3,-17 27,-9 35,-13 35,-15 29,-11 2,-11 -12,-25 -17,-23 -6,-31 -20,-35 -9,-35 -17,5 -27,12 -30,17 -15,19 37,12 28,15 22,32 -12,27 -29,17 -26,2 -12,-32 -13,-30 -26,7 -36,16 -44,-4 -45,0 3,23 29,15 25,4 30,4 34,-2 19,28 -5,33 2,31 1,28 1,28 -2,23 -14,17 -19,15 -23,15 -23,16 -23,17 -21,17 -25,0 -31,-3 -30,-7 -27,-9 -24,-13 -25,-16 -22,-19 -18,-18 -7,-21 -3,-32 -7,-35 17,-20 37,2 44,-6 40,3 37,-2 35,2 25,5 17,15 5,20 -11,23 -25,18 -23,20 -16,-21 -18,-36 -37,-2 -41,7 -27,7 -10,15 15,23 20,21 33,16 34,12 28,6 22,-2 21,-13 25,-16 24,-19 20,-17 10,-20 0,-25 -3,-27 -9,-29 -25,-11 -29,-8 -28,-5 -26,-7 -29,2 -33,2 -32,9 -26,-8 -28,8 -12,-19 -12,-28 -12,-24 -7,-23 17,-23 29,-22 28,-26 15,-25 -17,-23 -24,-27 -17,-23 -26,-5 -31,23 -31,14 -9,-16 15,-31 13,-27 -3,-29 -11,-29 -8,-27 7,-17 34,2 34,5 11,11 -19,30 -4,34 18,20 22,-1 13,-22 11,-24 17,-28 19,-27 -12,-16 -33,-9 -37,-10 -35,-5 -42,-4 -11,-30 9,-31 -2,-29 -13,-25 -24,-24 -24,-24 -24,-25 -30,-19 -24,-5 -23,14 -35,16 -38,1 -29,-10 -19,-15 -1,-24 4,-25 7,-30 16,-15 23,36 24,32 27,-19 -9,-24 -11,-21 -16,-23 -10,-30 14,-27 17,-18 29,-18 45,-7 23,37 -3,32 -25,10 -33,-4 -10,12 12,28 13,29 21,26 31,4 24,-9 -1,-27 -8,-35 17,-26 15,-28 25,1 3,35 3,42 24,0 21,-32 14,-19 31,4 40,1 36,16 37,24 34,32 -10,47 17,27 26,-24 30,-25 19,-2 -11,40 -8,20 -9,18 -12,19 -14,14 -22,2 -29,-13 -30,-20 -21,-25 -11,-27 12,-31 4,-22 -30,-9 -35,-11 -27,0 10,35 16,32 13,27 13,29 15,28 20,22 26,11 27,9 26,9 25,6 21,-8 17,-22 17,-23 13,-23 11,-30 22,-8 40,1 39,7 40,16 13,42 -13,28 -23,24 17,17 29,13 31,12 31,-1 38,-5 19,12 -25,31 -24,15 -23,-1 -27,-10 -28,-11 -29,-13 -30,-12 -32,-10 -25,-14 -1,-18 31,-23 24,-25 -12,-23 -36,0 -28,26 -24,31 -17,26 -1,17 15,26 15,29 20,8 30,-6 28,1 27,9 28,18 32,29 28,2 22,-4 22,-5 25,-6 27,-19 22,-12 23,5 2,35 7,23 21,22 26,18 21,36 -12,22 -23,-6 -18,-18 -21,-19 -22,-24 -14,-23 -15,-5 -31,10 -32,9 -35,7 -35,11 -25,9 -12,-24 -10,-21 -10,-21 -30,-15 -30,0 -25,13 -17,4 -21,-11 -13,-33 -18,-39 -27,-26 -40,-11 -37,-12 -37,-13 -36,-13 -13,-21 -6,-23 -9,-23 -10,-23 -13,-23 -9,-25 -15,-28 -28,-6 -26,7 -18,23 2,20 18,11 26,11 24,25 15,33 9,41 8,40 33,7 34,9 32,10 30,8 30,11 28,21 8,21 -23,17 -27,15 -18,18 -14,20 -11,24 -16,25 -1,20 17,24 26,22 28,25 14,20 -11,19 -37,21 -35,20 -19,18 -7,21 18,20 31,5 35,4 14,-21 4,-43 18,-22 25,0 24,0 38,-5 -2,-15 -28,-23 -22,-19 -24,-22 -22,-25 -23,-22 -9,-25 15,-26 23,-26 28,-17 28,20 11,32 -32,14 -14,14 22,23 23,23 24,23 23,24 31,23 13,17 -26,23 -12,26"/>
</svg>
