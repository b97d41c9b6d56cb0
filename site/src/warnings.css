/* It floats, and lets presses through, so that it never moves a button or takes a tap. */
.warnings { position: fixed; z-index: 1; inset: 0 0 auto; pointer-events: none }

p {
  margin: 0;
  padding: 0 0.5rem;
  border-bottom: 1px solid #ffab9e;
  background: #8f1422;
  color: white;
  font-size: 0.85rem;
  line-height: 1.4;
  text-align: center;
}
