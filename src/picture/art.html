<defs>
<g id="tractor" class="art">
<path d="M.72-.44h.2v.14h-.2zM.72.3h.2v.14h-.2zM.81-.3h.02v.6h-.02z" fill="#20262b"/>
<path d="M.45-.22H.96L1-.15V.15L.96.22H.45z" fill="currentColor"/>
<path d="M.6-.08H.93M.6.08H.93" fill="none" opacity=".5"/>
<path d="M.02-.34H.5V.34H.02z" fill="#bfe3f2"/>
<path d="M.06-.3H.43V.3H.06z" fill="#f6f4ee"/>
<ellipse cx=".55" cy="-.15" rx=".018" ry=".035" fill="#20262b"/>
</g>
<g id="truck" class="art">
<path d="M0-.27H.6V.27H0z" fill="#6a737b"/>
<path d="M.56-.48H.96L1-.38V.38L.96.48H.56z" fill="currentColor"/>
<path d="M.86-.36L.93-.42Q.97 0 .93.42L.86.36z" fill="#bfe3f2"/>
<path d="M.61-.36H.83V.36H.61z" fill="#fff" opacity=".3"/>
</g>
<g id="trailer" class="art">
<path d="M0-.46H1V.46H0z" fill="currentColor"/>
<path d="M.03-.36H.97V.36H.03z" fill="#f6f4ee"/>
<path d="M.2-.36V.36M.4-.36V.36M.6-.36V.36M.8-.36V.36" fill="none" opacity=".25"/>
</g>
<g id="wagon" class="art">
<path d="M0-.44H1V.44H0z" fill="currentColor"/>
<path d="M.04-.36H.96V.36H.04z" fill="#a9783f"/>
<path d="M.07-.33h.27v.24H.07zM.365-.33h.27v.24h-.27zM.66-.33h.27v.24H.66zM.07.09h.27v.24H.07zM.365.09h.27v.24h-.27zM.66.09h.27v.24H.66z" fill="#f2cf5b" stroke="#8d6c1c"/>
</g>
<g id="dog" class="art">
<path d="M.18 0Q.08-.1 0-.02Q.08.05.18.04z" fill="#f6f4ee"/>
<path d="M.2-.1l-.06-.08h.12zM.2.1l-.06.08h.12zM.56-.1l.14-.08-.02.1zM.56.1l.14.08-.02-.1z" fill="#f6f4ee"/>
<ellipse cx=".44" rx=".31" ry=".13" fill="#59626b"/>
<path d="M.56-.12V.12M.56-.11L.3.11M.56.11L.3-.11" fill="none" stroke="#e8452f" stroke-width="1.4"/>
<path d="M.7-.06L.68-.16L.8-.11L.88-.05L1-.02V.02L.88.05L.8.11L.68.16L.7.06z" fill="#e9e6df"/>
</g>
<g id="dogs"><use href="#dog" y="-.28"/><use href="#dog" y=".28"/></g>
<g id="sled" class="art">
<path d="M0-.42H.85Q1-.4 1 0Q1 .4.85.42H0" fill="none" stroke="#6b4423" stroke-width="2.6"/>
<path d="M.32-.38H.8L.9-.2V.2L.8.38H.32z" fill="currentColor"/>
<path d="M.46-.38V.38M.62-.38V.38M.29-.46V.46" fill="none"/>
<ellipse cx=".17" rx=".08" ry=".46" fill="#e8452f"/>
<ellipse cx=".19" rx=".05" ry=".2" fill="#f6f4ee"/>
</g>
</defs>
