test without_places {
  "Reed (L) and Mori (2ndR)."            => "Reed and Mori."
  "Møller (far left)shoots"              => "Møller shoots"
  "Reed (4, 2nd L) and Mori (R, No. 10)" => "Reed (4) and Mori (No. 10)"
  "Reed (4) (23') (Lee) (2nd) ()"        => "Reed (4) (23') (Lee) (2nd) ()"
  "Reed (left the field) (L"             => "Reed (left the field) (L"
  "Reed heads the ball (C) Jo Lee"       => "Reed heads the ball (C) Jo Lee"
}
