svg { display: block; width: 100%; height: 100% }
path { stroke: #15121a; stroke-width: 20; stroke-linejoin: round }
