<svg xmlns="http://www.w3.org/2000/svg" viewBox="0 0 640 480" fill="#dfe8ff">
  <circle cx="109" cy="57" r="1.1" opacity="0.6"/>
  <circle cx="162" cy="121" r="0.6" opacity="0.6"/>
  <circle cx="415" cy="12" r="1.1" opacity="0.7"/>
  <circle cx="64" cy="417" r="0.6" opacity="0.2"/>
  <circle cx="372" cy="180" r="0.8" opacity="0.5"/>
  <circle cx="112" cy="327" r="0.8" opacity="0.3"/>
  <circle cx="30" cy="50" r="1.1" opacity="0.6"/>
  <circle cx="282" cy="344" r="0.6" opacity="0.3"/>
  <circle cx="300" cy="35" r="1.1" opacity="0.7"/>
  <circle cx="385" cy="383" r="0.6" opacity="0.3"/>
  <circle cx="349" cy="368" r="1.1" opacity="0.3"/>
  <circle cx="258" cy="117" r="0.6" opacity="0.6"/>
  <circle cx="290" cy="61" r="0.6" opacity="0.6"/>
  <circle cx="564" cy="435" r="0.8" opacity="0.2"/>
  <circle cx="302" cy="4" r="1.1" opacity="0.7"/>
  <circle cx="323" cy="282" r="1.1" opacity="0.4"/>
  <circle cx="437" cy="44" r="1.1" opacity="0.7"/>
  <circle cx="466" cy="76" r="0.6" opacity="0.6"/>
  <circle cx="269" cy="56" r="0.6" opacity="0.6"/>
  <circle cx="477" cy="14" r="1.1" opacity="0.7"/>
  <circle cx="535" cy="472" r="1.1" opacity="0.2"/>
  <circle cx="355" cy="249" r="0.6" opacity="0.4"/>
  <circle cx="204" cy="472" r="0.6" opacity="0.2"/>
  <circle cx="211" cy="128" r="1.1" opacity="0.6"/>
  <circle cx="286" cy="240" r="0.6" opacity="0.4"/>
  <circle cx="606" cy="103" r="0.8" opacity="0.6"/>
  <circle cx="207" cy="241" r="0.8" opacity="0.4"/>
  <circle cx="67" cy="19" r="1.1" opacity="0.7"/>
  <circle cx="600" cy="55" r="1.1" opacity="0.6"/>
  <circle cx="129" cy="380" r="0.8" opacity="0.3"/>
  <circle cx="301" cy="428" r="0.8" opacity="0.2"/>
  <circle cx="369" cy="5" r="1.1" opacity="0.7"/>
  <circle cx="296" cy="15" r="1.1" opacity="0.7"/>
  <circle cx="338" cy="264" r="0.6" opacity="0.4"/>
  <circle cx="333" cy="90" r="0.6" opacity="0.6"/>
  <circle cx="424" cy="324" r="1.1" opacity="0.3"/>
</svg>
