<svg xmlns="http://www.w3.org/2000/svg" viewBox="0 0 900 260">
  <path fill="#1c1a45" opacity=".55" d="M0 260V75h40V51h8V37h32V51h8V53h52V66h46V139h59V58h59V38h42V42h49V135h43V136h39V112h46V25h70V155h8V141h40V155h8V76h69V99h62V52h8V38h35V52h8V94h38V37h31V260Z"/>
  <path fill="#0e1130" d="M0 260V138h51V171h8V157h33V171h8V188h38V189h52V167h50V193h8V179h29V193h8V162h8V148h40V162h8V137h61V157h38V223h8V209h44V223h8V191h8V177h30V191h8V118h66V130h8V116h40V130h8V137h49V177h53V211h67V140h53V170h10V260Z"/>
  <path fill="#ffd98f" opacity=".35" d="M8 174h3v5h-3ZM8 216h3v5h-3ZM18 216h3v5h-3ZM18 244h3v5h-3ZM28 174h3v5h-3ZM69 193h3v5h-3ZM69 207h3v5h-3ZM79 193h3v5h-3ZM79 249h3v5h-3ZM108 238h3v5h-3ZM156 225h3v5h-3ZM156 239h3v5h-3ZM198 189h3v5h-3ZM218 189h3v5h-3ZM248 215h3v5h-3ZM258 243h3v5h-3ZM313 184h3v5h-3ZM313 240h3v5h-3ZM323 170h3v5h-3ZM323 184h3v5h-3ZM349 201h3v5h-3ZM359 201h3v5h-3ZM359 215h3v5h-3ZM369 201h3v5h-3ZM379 201h3v5h-3ZM478 245h3v5h-3ZM518 241h3v5h-3ZM528 199h3v5h-3ZM554 168h3v5h-3ZM564 140h3v5h-3ZM574 182h3v5h-3ZM574 196h3v5h-3ZM574 210h3v5h-3ZM574 238h3v5h-3ZM584 140h3v5h-3ZM594 238h3v5h-3ZM620 166h3v5h-3ZM630 194h3v5h-3ZM630 222h3v5h-3ZM640 138h3v5h-3ZM640 152h3v5h-3ZM676 187h3v5h-3ZM686 187h3v5h-3ZM735 241h3v5h-3ZM755 227h3v5h-3ZM788 233h3v5h-3ZM808 233h3v5h-3ZM845 162h3v5h-3ZM845 190h3v5h-3ZM845 218h3v5h-3ZM855 232h3v5h-3ZM875 190h3v5h-3Z"/>
</svg>
