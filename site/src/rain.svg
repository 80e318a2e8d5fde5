<svg xmlns="http://www.w3.org/2000/svg" viewBox="0 0 240 240">
  <path stroke="#d5e0ff" stroke-linecap="round" d="M12 20v22 M47 150v18 M71 62v26 M98 200v22 M122 8v16 M139 112v24 M168 176v18 M187 44v22 M214 128v26 M229 212v16 M29 98v14"/>
</svg>
