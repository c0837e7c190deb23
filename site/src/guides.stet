// The marks that say which portion is shown, and whether to mirror it or to turn it.
import ./symmetry { Symmetry }

// These are drawn 200 wide, and scaled to reach `extent` from the middle.
pub view Guides(symmetry: Symmetry, extent: Int) {
  live is_half = symmetry.portion == :half

  <g class="guides" transform="scale({F64(extent) / 100.0})">
    <rect class="shade" x="-100" y="-100" width="100" height={if @is_half { 200 } else { 100 }}/>
    match symmetry.method {
      :mirroring => <path
        class="mirror"
        d={if @is_half { "M0 -96V96" } else { "M0 -96V96M-96 0H96" }}
      />
      :turning => <g class="turning">
        <path class="seam" d={if @is_half { "M0 -100V100" } else { "M0 -100V100M-100 0H100" }}/>
        for degrees in 0..360 by (if @is_half { 180 } else { 90 }) {
          <path
            class="arrow"
            transform="rotate({degrees})"
            d="M-17 -90Q0 -95 17 -90m-3.6 -4.2l3.6 4.2l-5.3 1.6"
          />
        }
      </g>
    }
  </g>
}
